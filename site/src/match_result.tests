// Whole matches, and where their results lead.
import test_tabs { BrowserTab, css, wait }
import ./rules/end { Both }
import ./rules/fan { Sweep }
import ./rules/game { Game }
import ./rules/helpers { at, play_turn }
import ./rules/player { Player }
import ./rules/vector { Vector }
import ./steps {
  canvas_color, controls, crowd_in_address, expect_hearts, far_pot, finish_turn, has_main_button,
  near_pot, open_game, play_match_sweeps,
}

with test_tabs

// On the first sweep, Orange fans at 65 with a pepper, and Blue 15° to the left.
const oranges_keys: List<Text> = ["up", "up", "up", "p", "f"]
const blues_keys: List<Text> = ["left", "left", "left", "left", "left", "f"]

fn is_blue(tab: BrowserTab, place: Vector) -> Bool {
  color = canvas_color(tab, place)
  color.b > color.r
}

// The cook, the pot's rim and the aroma beside it, and then the hearts of those on each scent.
fn expect_blue_at_the_near_end(tab: BrowserTab) {
  for (near, far) in [
    ((-3.4, 0.2), (3.4, 0.2)), ((0.0, 1.77), (0.0, 1.77)), ((8.0, -1.8), (-8.0, 1.8)),
  ] {
    expect is_blue(tab, near_pot + at(near.0, near.1))
    expect not is_blue(tab, far_pot + at(far.0, far.1))
  }

  var game = Game(:balogun, 6)
  play_turn(
    edit game,
    Sweep { angle: (-15.0).to_radians(), power: 50 },
    Sweep { angle: 180.0.to_radians(), power: 65, has_pepper: true },
  )

  seen = expect_hearts(tab, game, Both { near: Player.blue, far: Player.orange })
  expect not seen.is_empty()

  sold = (game.crowd.plates_sold(:far), game.crowd.plates_sold(:near))
  expect sold.0 != sold.1 and tab.texts(css(".score b")) == ["{sold.0}", "{sold.1}"]
  expect tab.texts(css(".commentary"))
    == ["Orange's turn Orange just sold {sold.0}, to Blue's {sold.1}."]
  expect tab.texts(css(".day")) == ["Day 2 of 2 · Totals {25 + sold.0} to {24 + sold.1}"]
}

test "whoever sells more over both days wins, and both choices lead to day 1 in that market" {
  set_time_limit(15m)
  address = "/?market=balogun&crowd=6&players=2"
  tab = open_game(address)
  opening = tab.screen()
  for key in oranges_keys + blues_keys { tab.press(key) }
  finish_turn()
  play_match_sweeps(tab, 7)
  wait(1s)
  expect tab.texts(css(".tally")) == ["Orange 25 to Blue 24"]
  expect tab.is_visible("Day 1 is over, with 11 hungry.") and tab.is_visible("Last orders: 0 to 1.")

  tab.press("enter")
  expect controls(tab) == "Blue's turn, Strength 50 straight ahead, Energy 150, Pepper ×2, Set"
  for key in blues_keys { tab.press(key) }
  expect controls(tab) == "Orange's turn, Strength 50 straight ahead, Energy 150, Pepper ×2, Fan"
  for key in oranges_keys { tab.press(key) }
  finish_turn()
  expect_blue_at_the_near_end(tab)
  play_match_sweeps(tab, 7)
  wait(1s)

  // This is every word of the card, so there are no stars, remarks or challenge.
  expect tab.texts(css("dialog")) == [
    "Blue wins the match Orange 46 to Blue 53 "
      + "Day 1: 25 to 24, with 11 hungry Day 2: 21 to 29, with 10 hungry "
      + "Try this crowd again Rematch",
  ]

  expect has_main_button(tab, "Rematch") and tab.count(css(".stars")) == 0
  tab.press("escape")
  expect not tab.screen().contains("You") and not tab.screen().contains("Tunde")
  tab.click("Result")
  choice = each("Try this crowd again", "Rematch")
  tab.double_click(choice)
  tab.hover("Markets")
  crowd = crowd_in_address(tab, :balogun, rest: "&players=2") else panic("it's a match in Lagos")
  expect (crowd == 6) == (choice != "Rematch")
  expect tab.screen() == opening.replace("crowd=6", "crowd={crowd}")
}

test "a drawn match changes no best win, and a rematch has a new crowd in the same market" {
  set_time_limit(15m)
  tab = open_game("/?market=makola&crowd=2&players=2")
  play_match_sweeps(tab, 8)
  wait(1s)
  tab.click("Swap ends")
  tab.hover("Markets")
  play_match_sweeps(tab, 8)
  wait(1s)
  expect tab.texts(css("dialog h2, .tally, .days li")) == [
    "It's a draw",
    "Orange 60 to Blue 60",
    "Day 1: 32 to 28, with nobody hungry",
    "Day 2: 28 to 32, with nobody hungry",
  ]

  tab.press("escape")
  tab.click("Markets")
  expect tab.texts(css(".makola .best")) == ["Not won yet"] and not tab.is_visible(css(".caution"))
  expect tab.stored(:local, "records") is none
  tab.click("Close")

  tab.click("Result")
  tab.click("Rematch")
  expect tab.texts(css(".day, .clock, #turn"))
    == ["Day 1 of 2", "Sweep 1 of 8 5:00 pm in Accra", "Orange's turn"]
  expect crowd_in_address(tab, :makola, rest: "&players=2") is some(crowd) and crowd != 2
}

test "each player's last sweep and last orders are their own, from either end" {
  set_time_limit(15m)
  oranges_last = List<Text>.filled(5, "left") + List<Text>.filled(10, "up") + ["p", "f"]
  blues_last = List<Text>.filled(5, "right") + List<Text>.filled(8, "up") + ["p", "f"]
  tab = open_game("/?market=balogun&crowd=5&players=2")
  play_match_sweeps(tab, 7)
  expect tab.texts(css(".score b, #turn")) == ["13", "16", "Blue's turn"]
  for key in blues_last + oranges_last { tab.press(key) }
  finish_turn()
  wait(1s)
  expect tab.texts(css(".tally, .last-orders")) == ["Orange 31 to Blue 27", "Last orders: 9 to 10."]
  expect tab.is_visible("Day 1 is over, with 2 hungry.")

  tab.press_in("Swap ends", "enter")
  play_match_sweeps(tab, 7)
  expect tab.texts(css(".score b, .day, #turn"))
    == ["16", "13", "Day 2 of 2 · Totals 47 to 40", "Orange's turn"]
  for key in oranges_last + blues_last { tab.press(key) }
  finish_turn()
  expect tab.texts(css(".commentary")) == ["Orange just sold 13, to Blue's 16."]
  wait(1s)
  expect tab.texts(css("dialog h2, .tally, .days li")) == [
    "Orange wins the match",
    "Orange 60 to Blue 56",
    "Day 1: 31 to 27, with 2 hungry",
    "Day 2: 29 to 29, with 2 hungry",
  ]
}
