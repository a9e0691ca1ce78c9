// Dismissing a closing card leaves the focus on the button that brings it back.
import test_tabs { BrowserTab, css, role, wait }
import ./steps {
  finish_day, has_main_button, open_game, open_mirrored_half_time, play_match_sweeps,
  play_solo_sweeps,
}

with test_tabs

test "Escape leaves the focus on Result, and Enter brings the card back" {
  set_time_limit(10m)
  tab = open_game("/?market=makola&crowd=7")
  finish_day(tab)
  tab.press("escape")
  expect not tab.is_visible(role(:dialog)) and tab.is_focused("Result")
  tab.press("enter")
  expect tab.texts(css(".tally")) == ["26 to 27"]
}

test "Escape leaves the focus on Half time, and holding Enter there doesn't begin day 2" {
  set_time_limit(10m)
  tab = open_mirrored_half_time()
  tab.press("escape")
  expect not tab.is_visible(role(:dialog)) and tab.is_focused("Half time")
  tab.key_down("enter")
  for _ in 0..3 {
    wait(600ms)
    tab.key_repeat("enter")
  }

  tab.key_up("enter")
  expect has_main_button(tab, "Swap ends") and tab.texts(css(".day")) == ["Day 1 of 2"]
}

type Dismissal = escape | click_outside | tap_outside

fn Dismissal.perform(self, tab: BrowserTab) {
  match self {
    :escape => tab.press("escape")
    :click_outside => {
      tab.point_at(css("dialog"), -40.0, 100.0)
      tab.pointer_down()
      tab.pointer_up()
    }
    :tap_outside => {
      tab.finger_down(css("dialog"), -40.0, 100.0)
      tab.finger_up()
    }
  }

  wait(1s)
}

// `first` meets the card that opened by itself, and then each meets one that was brought back.
fn expect_enter_to_undo_every_dismissal(tab: BrowserTab, first: Dismissal, button: Str) {
  card = tab.texts(role(:dialog))
  expect card.size == 1
  for dismissal in [first, :escape, :click_outside, :tap_outside] {
    dismissal.perform(tab)
    expect not tab.is_visible(role(:dialog)) and tab.is_focused(button)
    tab.press("enter")
    expect tab.texts(role(:dialog)) == card
  }
}

test "however a result is dismissed, and wherever the focus was before, Enter brings it back" {
  set_time_limit(10m)
  tab = open_game()
  (focus, first) =
    each((".pepper", Dismissal.escape), (".toolbar > :first-child", Dismissal.click_outside))

  tab.focus(css(focus))
  play_solo_sweeps(tab, 8)
  wait(1s)
  expect_enter_to_undo_every_dismissal(tab, first, "Result")
}

test "however either card of a match is dismissed, Enter brings it back" {
  set_time_limit(15m)
  tab = open_game("/?market=makola&crowd=2&players=2")
  for (first, button) in [(Dismissal.tap_outside, "Half time"), (Dismissal.escape, "Result")] {
    play_match_sweeps(tab, 8)
    wait(1s)
    expect_enter_to_undo_every_dismissal(tab, first, button)
    tab.press("enter")
  }
}
