import test_tabs { becomes_true, css, open_blank_tab, role, wait }
import ./steps { crowd_in_address, open_game }

with test_tabs

test "the page plays itself until the player starts, and their game begins from nothing" {
  set_time_limit(3m)
  tab = open_game("/")
  wait(4s)
  expect tab.texts(css(".score small")) != ["0 on the scent", "0 on the scent"]
  tab.click("Markets")
  expect not tab.is_visible(css(".caution"))
  tab.click("Close")

  tab.click("Start cooking")
  wait(2s)
  expect tab.texts(css(".score")) == ["0 You 0 on the scent", "0 Auntie Efua 0 on the scent"]
  expect tab.is_visible("Sweep 1 of 8") and tab.is_enabled("Fan") and tab.is_focused("Fan")
  expect crowd_in_address(tab, :makola) is not none
}

test "a demo that's left running starts over, and is never shown or saved as the player's result" {
  set_time_limit(10m)
  tab = open_game("/")
  wait(30s)
  expect tab.texts(css(".score b")) != ["0", "0"]
  expect becomes_true(30s, () => tab.texts(css(".score b")) == ["0", "0"])
  expect not tab.is_visible(role(:dialog)) and tab.address() == "/"
  expect tab.stored(:local, "records") is none
}

test "it waits quietly for someone who has asked for less motion" {
  tab = open_blank_tab()
  tab.set_reduced_motion(true)
  tab.visit("/")
  tab.set_frame_rate(10)
  wait(4s)
  expect tab.texts(css(".score small")) == ["0 on the scent", "0 on the scent"]
}

test "two players can start from the welcome, and their match begins from nothing" {
  set_time_limit(3m)
  tab = open_game("/?market=albert")
  wait(2s)
  tab.double_click("Two players")
  wait(1s)
  expect tab.texts(css(".score")) == ["0 Orange 0 on the scent", "0 Blue 0 on the scent"]
  expect tab.texts(css(".clock, #turn")) == ["Sweep 1 of 8 5:00 pm in Banjul", "Orange's turn"]
  expect crowd_in_address(tab, :albert, rest: "&players=2") is not none
}
