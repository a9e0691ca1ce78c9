// Two players take turns at one set of controls.
import test_tabs { BrowserTab, css, role, wait }
import ./rules/helpers { at }
import ./rules/vector { Vector }
import ./steps {
  arrow, canvas_color, controls, far_pot, finish_turn, near_pot, open_game, play_match_sweeps,
  point_at,
}

with test_tabs

fn has_pepper(tab: BrowserTab, pot: Vector) -> Bool {
  color = canvas_color(tab, pot - at(0.0, 4.0))
  color.r > 230 and color.g < 70
}

test "the first player sets a sweep, the second answers it, and each keeps what's theirs" {
  set_time_limit(3m)
  tab = open_game("/?market=balogun&crowd=6&players=2")
  expect controls(tab) == "Orange's turn, Strength 50 straight ahead, Energy 150, Pepper ×2, Set"
  expect arrow(tab, near_pot, 0.0, 50) == :orange and arrow(tab, far_pot, 180.0, 50) is none

  for key in ["up", "up", "up", "p", "f"] { tab.press(key) }
  wait(2s)
  expect tab.texts(css(".clock")) == ["Sweep 1 of 8 5:00 pm in Lagos"]
  expect tab.texts(css(".score")) == ["0 Orange 0 on the scent", "0 Blue 0 on the scent"]
  expect controls(tab) == "Blue's turn, Strength 50 straight ahead, Energy 150, Pepper ×2, Fan"
  expect tab.texts(role(:status)).has("Blue's turn Orange has set. Mind their pepper!")
  expect tab.attribute("Pepper ×2", "aria-pressed") == "false"
  expect arrow(tab, far_pot, 180.0, 50) == :blue

  // Blue's left is down the screen.
  for _ in 0..5 { tab.press("left") }
  expect tab.is_visible("15° left") and arrow(tab, far_pot, 165.0, 50) == :blue
  expect arrow(tab, near_pot, 0.0, 65) == :orange
  expect has_pepper(tab, near_pot) and not has_pepper(tab, far_pot)

  tab.press("f")
  expect not tab.is_visible(css("#turn")) and tab.is_disabled("Fan")
  finish_turn()
  expect tab.texts(css(".score b")) == ["5", "3"]
  expect tab.texts(css(".commentary")) == ["Blue's turn Orange just sold 5, to Blue's 3."]
  expect controls(tab) == "Blue's turn, Strength 50 15° left, Energy 150, Pepper ×2, Set"
  expect arrow(tab, near_pot, 0.0, 65) is none and not has_pepper(tab, near_pot)

  tab.click("Set")
  expect controls(tab) == "Orange's turn, Strength 65 straight ahead, Energy 140, Pepper ×1, Fan"
  expect tab.attribute("Pepper ×1", "aria-pressed") == "false"
  expect tab.attribute("Fan", "aria-describedby") == "turn" and tab.is_focused("Fan")
}

test "a pointer aims from the pot of whoever's turn it is, and can't move a sweep that's set" {
  tab = open_game("/?market=makola&crowd=2&players=2")
  point_at(tab, at(43.5, 25.5))
  expect tab.texts(css(".aim")) == ["Strength 51 straight ahead"]

  // This is 24 cells ahead of Orange, and 18 to the left.
  point_at(tab, at(34.5, 7.5))
  tab.pointer_down()
  tab.pointer_up()
  expect tab.is_visible("Blue's turn") and tab.texts(css(".aim")) == ["Strength 50 straight ahead"]
  point_at(tab, at(43.5, 25.5))
  expect tab.texts(css(".aim")) == ["Strength 51 straight ahead"]
  point_at(tab, at(52.5, 43.5))
  expect tab.texts(css(".aim")) == ["Strength 45 37° left"]
  expect arrow(tab, near_pot, -36.87, 45) == :orange
}

test "each player is held to their own energy and peppers" {
  set_time_limit(3m)
  tab = open_game("/?market=albert&crowd=1&players=2")
  tab.press("f")
  for _ in 0..10 { tab.press("up") }
  for key in ["p", "f"] { tab.press(key) }
  finish_turn()
  tab.press("p")
  play_match_sweeps(tab, 1)
  expect controls(tab) == "Orange's turn, Strength 50 straight ahead, Energy 150, Pepper ×2, Set"
  for key in ["f", "p", "up"] { tab.press(key) }
  expect controls(tab) == "Blue's turn, Strength 60 straight ahead, Energy 60, Pepper ×0, Fan"
  expect tab.is_disabled("Pepper ×0") and tab.attribute("Pepper ×0", "aria-pressed") == "false"
}

test "a reload asks from the first Set, and returns to before it" {
  address = "/?market=balogun&crowd=6&players=2"
  tab = open_game(address)
  opening = tab.screen()
  tab.press("up")
  tab.reload()
  expect tab.browser_messages() == []
  tab.press("f")
  tab.reload()
  expect tab.browser_messages() == ["Leave site?"]
  expect tab.screen() == opening and tab.address() == address
}
