// From one day of a match to the next.
import test_tabs { BrowserTab, css, wait }
import ./steps {
  arrow, controls, finish_turn, has_main_button, near_pot, open_game, play_match_sweeps,
}

with test_tabs

const address = "/?market=makola&crowd=2&players=2"

fn is_start_of_day_two(tab: BrowserTab) -> Bool {
  tab.texts(css(".day, .clock, #turn, .fan"))
    == ["Day 2 of 2 · Totals 32 to 28", "Sweep 1 of 8 5:00 pm in Accra", "Blue's turn", "Set"]
}

test "half time can be dismissed and brought back, and Markets warns of leaving it" {
  set_time_limit(10m)
  tab = open_game(address)
  expect tab.texts(css(".day")) == ["Day 1 of 2"]
  play_match_sweeps(tab, 8)
  wait(1s)
  expect tab.texts(css(".tally")) == ["Orange 32 to Blue 28"] and has_main_button(tab, "Swap ends")
  expect tab.is_visible("Day 1 is over, with nobody hungry.")

  for key in ["escape", "f", "f"] { tab.press(key) }
  expect tab.texts(css("main > header, main > footer")) == [
    "Follow the Jollof 32 Orange 28 Blue Day 1 of 2 Markets",
    "Closed 9:00 pm in Accra Orange just sold 2, to Blue's 1. Half time",
  ]

  tab.click("Markets")
  expect tab.is_visible(css(".caution")) and tab.texts(css(".makola .best")) == ["Not won yet"]
  tab.click("Close")
  tab.click("Half time")
  tab.double_click("Swap ends")
  tab.hover("Markets")
  expect is_start_of_day_two(tab) and tab.address() == address
  expect controls(tab) == "Blue's turn, Strength 50 straight ahead, Energy 150, Pepper ×2, Set"

  // A shopper is standing on the arrow's head.
  for _ in 0..4 { tab.press("down") }
  expect arrow(tab, near_pot, 0.0, 30) == :blue

  // Nothing has been set or fanned on this day, but there's still a match to lose.
  tab.reload()
  expect tab.browser_messages() == ["Leave site?"] and tab.address() == address
  expect tab.texts(css(".day, #turn")) == ["Day 1 of 2", "Orange's turn"]
}

test "no key that's held since day 1 swaps ends, and a reload at half time asks first" {
  set_time_limit(10m)
  tab = open_game(address)
  play_match_sweeps(tab, 7)
  keys = ["enter", "space", "f"]
  tab.press("f")
  for key in keys { tab.key_down(key) }
  finish_turn()
  wait(1s)
  for key in keys {
    tab.key_repeat(key)
    tab.key_up(key)
  }

  expect has_main_button(tab, "Swap ends")
  tab.reload()
  expect tab.browser_messages() == ["Leave site?"] and tab.address() == address
  expect tab.texts(css(".day, .clock, #turn"))
    == ["Day 1 of 2", "Sweep 1 of 8 5:00 pm in Accra", "Orange's turn"]
}

test "a key that's held down swaps ends, and does nothing on day 2" {
  set_time_limit(10m)
  tab = open_game(address)
  play_match_sweeps(tab, 8)
  wait(1s)
  keys = ["up", "f", "enter"]
  for key in keys { tab.key_down(key) }
  wait(1s)
  for key in keys { tab.key_repeat(key) }
  expect is_start_of_day_two(tab) and tab.is_visible("Strength 50") and tab.is_focused("Set")
}
