import test_tabs { css, open_blank_tab, wait }
import ./steps { open_game }

with test_tabs

test "the page plays itself until the player starts, and their game begins from nothing" {
  set_time_limit(3m)
  tab = open_game("/")
  wait(4s)
  expect tab.texts(css(".score small")) != ["0 on the scent", "0 on the scent"]
  tab.click("Markets")
  expect not tab.is_visible(css(".caution"))
  tab.click("Close")

  tab.click("Start cooking")
  wait(2s)
  expect tab.texts(css(".score")) == ["0 You 0 on the scent", "0 Auntie Efua 0 on the scent"]
  expect tab.is_visible("Sweep 1 of 8") and tab.is_enabled("Fan") and tab.is_focused("Fan")
}

test "it waits quietly for someone who has asked for less motion" {
  tab = open_blank_tab()
  tab.set_reduced_motion(true)
  tab.visit("/")
  tab.set_frame_rate(10)
  wait(4s)
  expect tab.texts(css(".score small")) == ["0 on the scent", "0 on the scent"]
}
