import test_tabs { BrowserTab, css, role, wait }
import ./rules/game { Game }
import ./rules/helpers { play_plain_turns }
import ./steps {
  arrow, crowd_in_address, finish_day, finish_turn, near_pot, open_game, play_match_sweeps,
  play_solo_sweeps,
}

with test_tabs

test "each market shows its best win" {
  tab = open_game()
  tab.store(:local, "records", `{"best_leads":{"makola":12,"albert":6}}`)
  tab.click("Markets")
  expect tab.texts(css(".best")) == ["Won by 12", "Not won yet", "Won by 6", "Not won yet"]
  expect Market.all.map(market => tab.count(css(".{market.name} .earned"))) == [3, 0, 2, 0]
  expect not tab.is_visible(css(".caution"))
}

test "choosing a market in the middle of a turn starts afresh there" {
  set_time_limit(3m)
  tab = open_game()
  for key in ["up", "p", "f"] { tab.press(key) }
  tab.click("Markets")
  expect tab.is_visible(css(".caution"))
  tab.click(css(".sandaga"))
  finish_turn()
  expect not tab.is_visible(role(:dialog)) and tab.is_visible("Tata Coumba")
  expect tab.texts(css(".clock")) == ["Sweep 1 of 8 5:00 pm in Dakar"]
  expect tab.is_visible("Strength 50") and tab.attribute("Pepper ×2", "aria-pressed") == "false"
}

test "a double click on a market leaves its first sweep for the player to aim" {
  tab = open_game()
  tab.click("Markets")
  tab.double_click(css(".albert"))
  expect tab.is_visible("Uncle Lamin") and tab.is_enabled("Fan")
}

test "a mangled address or record falls back on the first market, with nothing won" {
  tab = open_game("/?market=atlantis&crowd=99999999999999999999999")
  tab.store(:local, "records", "not json")
  tab.click("Markets")
  expect tab.texts(css(".best")) == List.filled(4, "Not won yet")
  tab.click("Close")
  expect tab.is_visible("Auntie Efua")
}

test "two players can be chosen, and a choice that isn't used is forgotten" {
  tab = open_game()
  tab.click("Markets")
  expect tab.is_checked("One player") and tab.has_text(css(".albert"), "Uncle Lamin")
  tab.click("Two players")
  expect not tab.has_text(css(".albert"), "Uncle Lamin")
  tab.click("Close")
  expect tab.is_visible("You")

  tab.click("Markets")
  expect tab.is_checked("One player")
  tab.click("Two players")
  tab.double_click(css(".albert"))
  expect tab.is_visible("Orange's turn") and tab.is_enabled("Set")
  expect crowd_in_address(tab, :albert, rest: "&players=2") is not none
}

test "a new match forgets a sweep that was set, and both aims" {
  tab = open_game("/?market=makola&crowd=2&players=2")
  tab.click("Markets")
  expect tab.is_checked("Two players") and not tab.is_visible(css(".caution"))
  for key in ["escape", "up", "p", "f", "left", "p"] { tab.press(key) }
  tab.click("Markets")
  expect tab.is_visible(css(".caution"))
  tab.click(css(".sandaga"))
  tab.hover("Markets")
  for turn in ["Orange's turn", "Blue's turn"] {
    expect tab.texts(css("#turn, .aim")) == [turn, "Strength 50 straight ahead"]
    expect tab.attribute("Pepper ×2", "aria-pressed") == "false"
    tab.press("f")
  }
}

test "a solo game that's chosen during day 2 is just as its link would be" {
  set_time_limit(15m)
  tab = open_game("/?market=makola&crowd=2&players=2")
  play_match_sweeps(tab, 8)
  wait(1s)
  for key in ["enter", "up", "p", "f", "left"] { tab.press(key) }
  tab.click("Markets")
  expect tab.is_visible(css(".caution")) and tab.is_checked("Two players")
  tab.click("One player")
  tab.click(css(".balogun"))
  tab.hover("Markets")
  expect tab.texts(css(".score.orange")) == ["0 You 0 on the scent"]
    and tab.is_visible("Chef Tunde")
  expect arrow(tab, near_pot, 0.0, 50) == :orange and not tab.is_visible(css(".day, #turn"))

  var game = Game(:balogun, crowd_in_address(tab, :balogun) else panic("it's a solo address"))
  play_plain_turns(edit game, 8)
  finish_day(tab)
  expect tab.texts(css(".tally"))
    == ["{game.crowd.plates_sold(:near)} to {game.crowd.plates_sold(:far)}"]

  tab.visit("/?market=balogun&crowd=7&players=3")
  expect tab.address() == "/?market=balogun&crowd=7"
  finish_day(tab)
  expect tab.texts(css(".tally")) == ["19 to 36"]
}

// This day is won by 6, if it's left to finish.
fn open_markets_during_the_last_sweep() -> BrowserTab {
  tab = open_game("/?market=makola&crowd=2")
  play_solo_sweeps(tab, 7)
  tab.press("f")
  tab.click("Markets")
  tab
}

test "if Markets is open at closing, its warning goes and it shows the win" {
  set_time_limit(10m)
  tab = open_markets_during_the_last_sweep()
  expect tab.texts(css(".caution, .makola .best"))
    == ["Choosing one ends the game that you're playing.", "Not won yet"]
  finish_turn()
  wait(1s)
  expect tab.texts(css(".caution, .makola .best")) == ["Won by 6"]
  tab.click(css(".balogun"))
  wait(2s)
  expect tab.texts(css(".clock")) == ["Sweep 1 of 8 5:00 pm in Lagos"]
  expect not tab.is_visible(role(:dialog))
}

test "a game that's left during its last sweep has no result, and wins nothing" {
  set_time_limit(10m)
  tab = open_markets_during_the_last_sweep()
  wait(1s)
  tab.click(css(".albert"))
  wait(8s)
  expect tab.texts(css(".score b, .clock")) == ["0", "0", "Sweep 1 of 8 5:00 pm in Banjul"]
  expect not tab.is_visible(role(:dialog))
  tab.click("Markets")
  expect tab.texts(css(".best")) == List.filled(4, "Not won yet")
}
