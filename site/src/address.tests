// Outside the demo, the address always opens the game that's on the screen.
import test_tabs { css }
import ./steps { finish_turn, open_game }

with test_tabs

test "choosing a market puts it in the address, unasked and in place of the last game" {
  set_time_limit(3m)
  tab = open_game("/?market=balogun&crowd=7")
  tab.click("Fan")
  finish_turn()
  tab.click("Markets")
  tab.click(css(".sandaga"))
  address = tab.address()
  expect address.strip_prefix("/?market=sandaga&crowd=")?.to_int() is not none

  tab.reload()
  expect tab.texts(css(".clock")) == ["Sweep 1 of 8 5:00 pm in Dakar"] and tab.address() == address
  expect tab.browser_messages() == []
}
