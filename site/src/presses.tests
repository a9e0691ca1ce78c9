// A held press may go on aiming for the same player, but never spends a later turn.
import test_tabs { BrowserTab, css, wait }
import ./rules/helpers { at }
import ./steps { double_tap, finish_turn, open_game, pixel_of }

with test_tabs

const a_match = "/?market=makola&crowd=2&players=2"

type Device = mouse | finger | space

// Every way of spending a sweep or a pepper that acts when it's let go.
table Gesture      | device: Device | selector: Str {
  mouse_on_market  | :mouse         | "#market"
  mouse_on_fan     | :mouse         | ".fan"
  finger_on_fan    | :finger        | ".fan"
  space_on_fan     | :space         | ".fan"
  mouse_on_pepper  | :mouse         | ".pepper"
  finger_on_pepper | :finger        | ".pepper"
  space_on_pepper  | :space         | ".pepper"
}

fn Gesture.begin(self, tab: BrowserTab) {
  match @device {
    :mouse => {
      tab.hover(css(@selector))
      tab.pointer_down()
    }
    :finger => tab.finger_down(css(@selector), 20.0, 20.0)
    :space => {
      tab.focus(css(@selector))
      tab.key_down("space")
    }
  }
}

fn Gesture.end(self, tab: BrowserTab) {
  match @device {
    :mouse => tab.pointer_up()
    :finger => tab.finger_up()
    :space => {
      tab.key_repeat("space")
      tab.key_up("space")
    }
  }
}

// Letting go changes nothing that the page shows, and then the same press, made afresh, counts.
fn Gesture.expect_to_be_held_over(self, tab: BrowserTab) {
  before = tab.screen()
  @end(tab)
  wait(1s)
  expect tab.screen() == before and tab.is_enabled(css(".fan"))

  @begin(tab)
  @end(tab)
  if @selector == ".pepper" {
    expect tab.attribute(css(".pepper"), "aria-pressed") == "true"
  } else {
    expect tab.is_disabled("Fan")
  }
}

test "no press that outlasts a turn spends the next, and a fresh one does" {
  set_time_limit(10m)
  tab = open_game()
  (gesture, begins_first) = (each(Gesture.all), each(true, false))
  if begins_first { gesture.begin(tab) }
  tab.press("f")
  if not begins_first { gesture.begin(tab) }
  finish_turn()
  expect tab.is_visible("Sweep 2 of 8")
  gesture.expect_to_be_held_over(tab)
}

// Both turns are the first sweep of a game, so the clock can't tell them apart.
test "no press that began in one game acts in the next, and a fresh one does" {
  set_time_limit(5m)
  tab = open_game()
  gesture = each(Gesture.all.filter(one => one.device != :space))
  gesture.begin(tab)
  tab.press_in("Markets", "enter")
  tab.press_in(css(".albert"), "enter")
  wait(1s)
  expect tab.is_visible("Uncle Lamin")
  gesture.expect_to_be_held_over(tab)
}

test "a press that was held over isn't revived by another on the same button" {
  set_time_limit(5m)
  tab = open_game(a_match)
  (gesture, other) = each(
    (Gesture.mouse_on_pepper, Gesture.finger_on_pepper),
    (Gesture.mouse_on_pepper, Gesture.space_on_pepper),
    (Gesture.finger_on_pepper, Gesture.space_on_pepper),
  )

  gesture.begin(tab)
  tab.press("f")
  other.begin(tab)
  gesture.end(tab)
  expect is_waiting_for_blue(tab) and tab.attribute("Pepper ×2", "aria-pressed") == "false"
}

test "a press on Fan that was abandoned doesn't stop a later one" {
  set_time_limit(3m)
  tab = open_game()
  Gesture.mouse_on_fan.begin(tab)
  tab.point_at(css("h1"), 5.0, 5.0)
  tab.pointer_up()
  tab.press("f")
  finish_turn()
  tab.press_in("Fan", "enter")
  expect tab.is_visible("Sweep 2 of 8") and tab.is_disabled("Fan")
}

test "a press on Pepper that was abandoned doesn't stop a screen reader's click on a later turn" {
  tab = open_game(a_match)
  gesture = each(Gesture.mouse_on_pepper, Gesture.space_on_pepper)
  gesture.begin(tab)
  tab.press("f")
  tab.point_at(css("h1"), 5.0, 5.0)
  gesture.end(tab)
  tab.fire_event("Pepper ×2", "click")
  expect is_waiting_for_blue(tab) and tab.attribute("Pepper ×2", "aria-pressed") == "true"
}

// Orange's sweep is set, and nothing has blown.
fn is_waiting_for_blue(tab: BrowserTab) -> Bool {
  wait(1s)
  tab.texts(css("#turn, .clock, .fan")) == ["Sweep 1 of 8 5:00 pm in Accra", "Blue's turn", "Fan"]
}

test "no double click, double tap or held key acts for both players" {
  set_time_limit(3m)
  tab = open_game(a_match)
  match each("click the market", "click Set", "tap Set", "f", "enter", "space") {
    "click the market" => tab.double_click(css("#market"))
    "click Set" => tab.double_click("Set")
    "tap Set" => double_tap(tab, css(".fan"))
    key => {
      tab.key_down(key)
      for _ in 0..3 {
        wait(600ms)
        tab.key_repeat(key)
      }

      tab.key_up(key)
    }
  }

  expect is_waiting_for_blue(tab)
  tab.tap("Fan")
  expect tab.is_disabled("Fan")
}

test "no press that began on one player's turn acts for the other, and a fresh one does" {
  set_time_limit(5m)
  tab = open_game(a_match)
  gesture = each(Gesture.all)
  gesture.begin(tab)
  tab.press("f")
  expect is_waiting_for_blue(tab)
  gesture.expect_to_be_held_over(tab)
}

test "a key or a finger that one player is holding down doesn't touch the other's aim" {
  tab = open_game(a_match)
  key = each("left", "right", "up", "down", "p")
  tab.finger_down(css("#market"), 200.0, 100.0)
  tab.key_down(key)
  tab.press("f")
  tab.key_repeat(key)
  tab.finger_move(css("#market"), 300.0, 400.0)
  expect tab.texts(css("#turn, .aim")) == ["Blue's turn", "Strength 50 straight ahead"]
  expect tab.attribute("Pepper ×2", "aria-pressed") == "false"

  tab.key_up(key)
  tab.key_down("up")
  tab.key_repeat("up")
  expect tab.is_visible("Strength 60")
}

test "a key that's held through a sweep goes on aiming on the next" {
  set_time_limit(3m)
  tab = open_game("/?market=makola&crowd=2")
  tab.key_down("right")
  expect tab.is_visible("3° right")
  tab.press("f")
  for _ in 0..3 { tab.key_repeat("right") }
  finish_turn()
  expect tab.is_visible("Sweep 2 of 8") and tab.is_visible("3° right")
  tab.key_repeat("right")
  expect tab.is_visible("6° right")
}

test "a finger that's held through a sweep goes on aiming on the next, and doesn't fan" {
  set_time_limit(3m)
  tab = open_game("/?market=makola&crowd=2")
  start = pixel_of(tab, at(34.5, 7.5))
  tab.finger_down(css("#market"), start.x, start.y)
  expect tab.texts(css(".aim")) == ["Strength 45 37° left"]
  tab.press("f")
  tab.finger_move(css("#market"), 300.0, 400.0)
  finish_turn()
  expect tab.texts(css(".aim")) == ["Strength 45 37° left"]

  middle = pixel_of(tab, at(43.5, 25.5))
  tab.finger_move(css("#market"), middle.x, middle.y)
  expect tab.texts(css(".aim")) == ["Strength 51 straight ahead"]
  tab.finger_up()
  expect tab.is_visible("Sweep 2 of 8") and tab.is_enabled("Fan")
}

test "a held key aims for a player who has two turns running, and then not for the other" {
  set_time_limit(3m)
  tab = open_game(a_match)
  tab.press("f")
  tab.key_down("up")
  expect tab.is_visible("Strength 55")
  tab.press("f")
  finish_turn()
  tab.key_repeat("up")
  expect tab.texts(css("#turn, .aim b")) == ["Blue's turn", "Strength 60"]
  tab.press("f")
  for _ in 0..3 { tab.key_repeat("up") }
  expect tab.texts(css("#turn, .aim b")) == ["Orange's turn", "Strength 50"]
}

test "Orange's press on Pepper doesn't switch on Blue's, and Blue's own does" {
  set_time_limit(3m)
  tab = open_game(a_match)
  is_finger = each(false, true)
  if is_finger {
    tab.finger_down("Pepper ×2", 20.0, 20.0)
  } else {
    tab.hover("Pepper ×2")
    tab.pointer_down()
  }

  tab.press("f")
  if is_finger { tab.finger_up() } else { tab.pointer_up() }
  expect is_waiting_for_blue(tab) and tab.attribute("Pepper ×2", "aria-pressed") == "false"

  tab.press("f")
  finish_turn()
  expect tab.texts(css(".score b, #turn, .pepper")) == ["0", "3", "Blue's turn", "Pepper ×2"]
  if is_finger { tab.tap("Pepper ×2") } else { tab.click("Pepper ×2") }
  expect tab.attribute("Pepper ×2", "aria-pressed") == "true"
  tab.press("f")
  expect tab.texts(css("#turn, .pepper")) == ["Orange's turn", "Pepper ×2"]
}

test "a press on Pepper that's held through a sweep doesn't switch on the next one's" {
  set_time_limit(3m)
  tab = open_game("/?market=makola&crowd=2")
  tab.hover("Pepper ×2")
  tab.pointer_down()
  tab.press("f")
  finish_turn()
  tab.pointer_up()
  expect tab.is_visible("Sweep 2 of 8") and tab.attribute("Pepper ×2", "aria-pressed") == "false"
}
