import test_tabs { BrowserTab, css }
import ./rules/end { End }
import ./rules/game { Game }
import ./rules/helpers { play_plain_turns }
import ./steps { finish_turn, open_game }

with test_tabs

test "the keys aim and fan, and do nothing while a turn plays out" {
  set_time_limit(3m)
  tab = open_game()
  for key in ["right", "right", "right", "left", "up", "up", "down", "f"] { tab.press(key) }
  expect tab.texts(css(".aim")) == ["Strength 55 6° right"] and tab.is_disabled("Fan")
  for key in ["right", "up", "f"] { tab.press(key) }
  finish_turn()
  expect tab.texts(css(".aim")) == ["Strength 55 6° right"] and tab.is_enabled("Fan")
}

test "a key that's held down fans only once" {
  set_time_limit(3m)
  tab = open_game()
  key = each("f", "enter")
  tab.key_down(key)
  finish_turn()
  tab.key_repeat(key)
  expect tab.is_visible("Sweep 2 of 8") and tab.is_enabled("Fan")
}

// The whole bar stands for 60 people.
fn people_in_bar(tab: BrowserTab, part: Str) -> Int? {
  style = try tab.attribute(css(part), "style")
  (percent, _) = (try style.strip_prefix("width: ")).cut('%')
  (0.6 * (try percent.to_float())).round().to_int()
}

test "the scoreboard and the clock agree with the same game played by the rules alone" {
  set_time_limit(3m)
  tab = open_game()
  expect tab.texts(css(".score")) == ["0 You 0 on the scent", "0 Auntie Efua 0 on the scent"]
  expect tab.texts(css(".clock")) == ["Sweep 1 of 8 5:00 pm in Accra"]

  var game = Game(:makola, 1)
  for _ in 0..2 {
    before = End.all.map(end => game.crowd.plates_sold(end))
    play_plain_turns(edit game, 1)
    tab.click("Fan")
    finish_turn()

    sold = End.all.map(end => game.crowd.plates_sold(end))
    following = End.all.map(end => game.crowd.followers(end))
    expect tab.texts(css(".score")) == [
      "{sold[0]} You {following[0]} on the scent",
      "{sold[1]} Auntie Efua {following[1]} on the scent",
    ]
    expect tab.texts(css(".commentary"))
      == ["You just sold {sold[0] - before[0]}, to your rival's {sold[1] - before[1]}."]
    for i, color in ["orange", "blue"] {
      expect people_in_bar(tab, ".{color} .sold") == sold[i]
      expect people_in_bar(tab, ".{color} .following") == following[i]
    }
  }

  expect tab.texts(css(".clock")) == ["Sweep 3 of 8 6:00 pm in Accra"]
}

test "the keys don't play while the help is open" {
  tab = open_game()
  tab.click("How to play")
  expect tab.has_text(css("dialog"), "You have 8 sweeps")
  expect tab.has_text(css("dialog"), "Orange and Blue swap ends")
  expect tab.has_text(css("dialog"), "Last orders. At closing, every hungry shopper who can smell")
  for key in ["up", "f", "escape"] { tab.press(key) }
  expect tab.is_visible("Strength 50") and tab.is_enabled("Fan")
}

test "a reload asks before it throws away a game" {
  set_time_limit(3m)
  tab = open_game()
  tab.press("f")
  finish_turn()
  tab.reload()
  expect tab.browser_messages() == ["Leave site?"]
}

test "a reload asks nothing during the demo, or before the first sweep" {
  tab = open_game(each("/", "/?crowd=1"))
  tab.press("up")
  tab.reload()
  expect tab.browser_messages() == []
}

test "random clicks and keys break nothing" {
  set_time_limit(5m)
  open_game(each("/?crowd=1", "/?crowd=1&players=2")).run_random_steps(40)
}
