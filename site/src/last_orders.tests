// What the page says and shows of last orders.
import test_tabs { css, wait }
import ./steps { finish_turn, open_game, play_sweeps }

with test_tabs

test "only the eighth sweep's commentary mentions last orders, and they count as its sales" {
  set_time_limit(10m)
  tab = open_game("/?market=balogun&crowd=7")
  for _ in 0..7 {
    expect not tab.has_text(css(".commentary"), "Last orders")
    tab.press("f")
    finish_turn()
  }

  expect tab.texts(css(".score b")) == ["17", "26"]
  expect tab.texts(css(".commentary"))[0].ends_with(". Mind their pepper! Last orders at closing.")
  tab.press("f")
  expect tab.texts(css(".commentary")) == ["Noses up…"]
  finish_turn()
  expect tab.texts(css(".score b")) == ["19", "36"]
  expect tab.texts(css(".commentary")) == ["You just sold 2, to your rival's 10."]
}

test "both players are told of last orders, and take them, on both days of a match" {
  set_time_limit(15m)
  tab = open_game("/?market=sandaga&crowd=2&players=2")
  for (setter, fanner, score) in [("Blue", "Orange", "27 26"), ("Orange", "Blue", "26 27")] {
    play_sweeps(tab, 7)
    expect tab.texts(css("#turn")) == ["{setter}'s turn"]
    expect tab.texts(css(".commentary"))[0].ends_with(". Last orders at closing.")
    tab.press("f")
    expect tab.texts(css(".commentary"))
      == ["{fanner}'s turn {setter} has set. Last orders at closing."]
    tab.press("f")
    finish_turn()
    wait(1s)
    expect tab.texts(css(".score b")).join(" ") == score
    if tab.is_visible("Swap ends") {
      expect tab.is_visible("Day 1 is over, with 7 hungry.")
      tab.press("enter")
      expect tab.texts(css(".score b, .day")) == ["0", "0", "Day 2 of 2 · Totals 27 to 26"]
    }
  }

  expect tab.texts(css("dialog h2, .tally")) == ["It's a draw", "Orange 53 to Blue 53"]
}
