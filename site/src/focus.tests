// Dismissing a closing card leaves the focus on the button that brings it back.
import test_tabs { css, role, wait }
import ./steps { finish_day, has_main_button, open_game, open_mirrored_half_time }

with test_tabs

test "Escape leaves the focus on Result, and Enter brings the card back" {
  set_time_limit(10m)
  tab = open_game("/?market=makola&crowd=7")
  finish_day(tab)
  tab.press("escape")
  expect not tab.is_visible(role(:dialog)) and tab.is_focused("Result")
  tab.press("enter")
  expect tab.texts(css(".tally")) == ["26 to 27"]
}

test "Escape leaves the focus on Half time, and holding Enter there doesn't begin day 2" {
  set_time_limit(10m)
  tab = open_mirrored_half_time()
  tab.press("escape")
  expect not tab.is_visible(role(:dialog)) and tab.is_focused("Half time")
  tab.key_down("enter")
  for _ in 0..3 {
    wait(600ms)
    tab.key_repeat("enter")
  }

  tab.key_up("enter")
  expect has_main_button(tab, "Swap ends") and tab.texts(css(".day")) == ["Day 1 of 2"]
}
