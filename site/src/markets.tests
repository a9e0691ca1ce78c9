import test_tabs { css, role }
import ./steps { finish_turn, open_game }

with test_tabs

test "each market shows its best win" {
  tab = open_game()
  tab.store(:local, "records", `{"best_leads":{"makola":12,"albert":6}}`)
  tab.click("Markets")
  expect tab.texts(css(".best")) == ["Won by 12", "Not won yet", "Won by 6", "Not won yet"]
  expect Market.all.map(market => tab.count(css(".{market.name} .earned"))) == [3, 0, 2, 0]
  expect not tab.is_visible(css(".caution"))
}

test "choosing a market in the middle of a turn starts afresh there" {
  set_time_limit(3m)
  tab = open_game()
  for key in ["up", "p", "f"] { tab.press(key) }
  tab.click("Markets")
  expect tab.is_visible(css(".caution"))
  tab.click(css(".sandaga"))
  finish_turn()
  expect not tab.is_visible(role(:dialog)) and tab.is_visible("Tata Coumba")
  expect tab.texts(css(".clock")) == ["Sweep 1 of 8 5:00 pm in Dakar"]
  expect tab.is_visible("Strength 50") and tab.attribute("Pepper ×2", "aria-pressed") == "false"
}

test "a double click on a market leaves its first sweep for the player to aim" {
  tab = open_game()
  tab.click("Markets")
  tab.double_click(css(".albert"))
  expect tab.is_visible("Uncle Lamin") and tab.is_enabled("Fan")
}

test "a mangled address or record falls back on the first market, with nothing won" {
  tab = open_game("/?market=atlantis&crowd=99999999999999999999999")
  tab.store(:local, "records", "not json")
  tab.click("Markets")
  expect tab.texts(css(".best")) == List.filled(4, "Not won yet")
  tab.click("Close")
  expect tab.is_visible("Auntie Efua")
}
