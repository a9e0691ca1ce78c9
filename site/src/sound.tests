import test_tabs
import ./steps { open_game }

test "the sound stays off after a reload" with test_tabs {
  tab = open_game()
  tab.click("Turn sound off")
  tab.reload()
  tab.click("Turn sound on")
  expect tab.is_visible("Turn sound off")
}
