// Where the result leads: to the same crowd, a new one or the next market.
import test_tabs { css, role, wait }
import ./rules/helpers { at }
import ./steps {
  crowd_in_address, finish_day, has_main_button, open_game, play_solo_sweeps, point_at,
}

with test_tabs

test "a lost crowd can be tried again with the same sales, or changed for a new one" {
  set_time_limit(15m)
  tab = open_game("/?market=balogun&crowd=7")
  opening = tab.screen()
  finish_day(tab)
  expect tab.texts(css(".tally")) == ["19 to 36"] and has_main_button(tab, "Try this crowd again")
  takings = tab.texts(css(".takings li"))
  tab.press("escape")
  tab.click("Result")
  tab.double_click("Try this crowd again")

  // The second click has left the mouse pointing at the market.
  tab.hover("Markets")
  expect tab.screen() == opening and tab.address() == "/?market=balogun&crowd=7"
  finish_day(tab)
  expect tab.texts(css(".tally")) == ["19 to 36"] and tab.texts(css(".takings li")) == takings

  tab.click("New crowd")
  expect tab.texts(css(".clock")) == ["Sweep 1 of 8 5:00 pm in Lagos"]
  expect crowd_in_address(tab, :balogun) is some(crowd) and crowd != 7
  finish_day(tab)
  tab.click("Challenge a friend to this crowd")
  expect tab.copied()?.ends_with(tab.address()) == true and tab.browser_messages() == []
}

test "a win leads on to the next market, and a better one on a second try earns its stars" {
  set_time_limit(15m)
  tab = open_game("/?market=makola&crowd=2")
  finish_day(tab)
  expect tab.texts(css(".tally")) == ["31 to 25"] and tab.is_visible(role(:img, "2 of 3 stars"))
  expect tab.texts(css(".choices button")) == ["Try this crowd again", "New crowd", "On to Lagos"]
  expect has_main_button(tab, "On to Lagos")

  tab.click("Try this crowd again")
  for _ in 0..3 { tab.press("up") }
  finish_day(tab)
  expect tab.texts(css(".tally")) == ["39 to 18"] and tab.is_visible(role(:img, "3 of 3 stars"))
  tab.press("escape")
  tab.click("Markets")
  expect tab.texts(css(".makola .best")) == ["Won by 21"]
}

test "after a draw the main button tries the crowd again" {
  set_time_limit(10m)
  tab = open_game("/?market=makola&crowd=3")
  finish_day(tab)
  expect tab.is_visible("It's a draw") and has_main_button(tab, "Try this crowd again")
  expect tab.texts(css(".tally, .last-orders, .footnote"))
    == ["27 to 27", "Last orders: 0 to 4.", "6 of 60 went home hungry. A win earns a star."]
  expect tab.texts(css(".choices button")) == ["Try this crowd again", "New crowd"]
}

test "after a win at the last market the main button draws a new crowd" {
  set_time_limit(10m)
  tab = open_game("/?market=sandaga&crowd=20")
  for _ in 0..3 { tab.press("up") }
  finish_day(tab)
  expect tab.is_visible("Your jollof wins!") and has_main_button(tab, "New crowd")
  expect tab.texts(css(".choices button")) == ["Try this crowd again", "New crowd"]
}

test "a second try opens as its link does, whatever was aimed and spent on the first" {
  set_time_limit(10m)
  tab = open_game("/?market=albert&crowd=3")
  opening = tab.screen()
  for key in ["left", "up", "p"] { tab.press(key) }
  point_at(tab, at(60.0, 10.0))
  play_solo_sweeps(tab, 8)
  wait(1s)
  tab.press_in("Try this crowd again", "enter")
  expect tab.screen() == opening and tab.is_focused("Fan")
}
