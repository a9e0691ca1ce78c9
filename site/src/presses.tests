// A sweep can't be taken back, so it's only spent by a press that began while it was being aimed.
import test_tabs { BrowserTab, css, wait }
import ./steps { finish_turn, open_game }

with test_tabs

// Every way of fanning that acts when it's let go.
type Press = mouse_on_market | mouse_on_button | finger_on_button | space_on_button

fn Press.begin(self, tab: BrowserTab) {
  match self {
    :mouse_on_market | :mouse_on_button => {
      tab.hover(if self == :mouse_on_market { css("#market") } else { "Fan" })
      tab.pointer_down()
    }
    :finger_on_button => tab.finger_down("Fan", 20.0, 20.0)
    :space_on_button => tab.key_down("space")
  }
}

fn Press.end(self, tab: BrowserTab) {
  match self {
    :mouse_on_market | :mouse_on_button => tab.pointer_up()
    :finger_on_button => tab.finger_up()
    :space_on_button => {
      tab.key_repeat("space")
      tab.key_up("space")
    }
  }
}

test "no press that outlasts a turn spends the next, and a fresh one does" {
  set_time_limit(10m)
  tab = open_game()
  (press, begins_first) = (each(Press.all), each(true, false))
  if begins_first { press.begin(tab) }
  tab.press("f")
  if not begins_first { press.begin(tab) }
  finish_turn()
  press.end(tab)
  wait(1s)
  expect tab.is_visible("Sweep 2 of 8") and tab.is_enabled("Fan")

  press.begin(tab)
  press.end(tab)
  expect tab.is_disabled("Fan")
}

test "a press on Fan that was abandoned doesn't stop a later one" {
  set_time_limit(3m)
  tab = open_game()
  Press.mouse_on_button.begin(tab)
  tab.point_at(css("h1"), 5.0, 5.0)
  tab.pointer_up()
  tab.press("f")
  finish_turn()
  tab.press_in("Fan", "enter")
  expect tab.is_visible("Sweep 2 of 8") and tab.is_disabled("Fan")
}
