import test_tabs { css }
import ./steps { finish_turn, open_game }

with test_tabs

test "the keys aim and fan, and do nothing while a turn plays out" {
  tab = open_game()
  for key in ["right", "right", "right", "left", "up", "up", "down", "f"] { tab.press(key) }
  expect tab.texts(css(".aim")) == ["Strength 55 6° right"] and tab.is_disabled("Fan")
  for key in ["right", "up", "f"] { tab.press(key) }
  finish_turn()
  expect tab.texts(css(".aim")) == ["Strength 55 6° right"] and tab.is_enabled("Fan")
}
