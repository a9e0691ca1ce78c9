// Outside the demo, the address always opens the game that's on the screen.
import test_tabs { css }
import ./rules/market { Market }
import ./steps { crowd_in_address, finish_turn, open_game }

with test_tabs

test "choosing a market puts it in the address, unasked and in place of the last game" {
  set_time_limit(3m)
  tab = open_game("/?market=balogun&crowd=7")
  tab.click("Fan")
  finish_turn()
  tab.click("Markets")
  tab.click(css(".sandaga"))
  address = tab.address()
  expect crowd_in_address(tab, :sandaga) is not none

  tab.reload()
  expect tab.texts(css(".clock")) == ["Sweep 1 of 8 5:00 pm in Dakar"] and tab.address() == address
  expect tab.browser_messages() == []
}

test "whatever a link says, the address names the game that really opened" {
  (link, market, crowd) = each<(Text, Market, Int?)>(
    ("/?market=nowhere&crowd=abc", :makola, none),
    ("/?market=albert&crowd=", :albert, none),
    ("/?market=Albert&crowd=5", :makola, 5),
    ("/?crowd=-3", :makola, -3),
    ("/?from=ada&crowd=007&market=sandaga&crowd=8#top", :sandaga, 7),
  )

  tab = open_game(link)
  expect tab.is_visible(market.rival) and crowd_in_address(tab, market) is not none
  expect crowd is none or crowd_in_address(tab, market) == crowd
  expect tab.is_focused("Fan")
}

test "the address names each game that's chosen, from the demo or from another game" {
  set_time_limit(3m)
  tab = open_game(each("/", "/?market=balogun&crowd=7"))
  var crowds = Set<Int>()
  for market in Market.all {
    for _ in 0..2 {
      tab.click("Markets")
      tab.click(css(".{market.name}"))
      expect crowd_in_address(tab, market) is some(crowd) and crowds.add(crowd)
    }
  }
}

test "starting games adds nothing to the history" {
  tab = open_game("/?market=albert&crowd=3")
  tab.visit("/?market=balogun&crowd=7")
  tab.click("Markets")
  tab.click(css(".sandaga"))
  tab.back()
  expect tab.address() == "/?market=albert&crowd=3" and tab.is_visible("Uncle Lamin")
}

// A fragment makes a second entry in the history, and Back from there doesn't load the page again.
test "going back within the page doesn't bring back an earlier game's address" {
  tab = open_game("/?market=balogun&crowd=7")
  tab.visit("/?market=balogun&crowd=7#top")
  tab.click("Markets")
  tab.click(css(".sandaga"))
  address = tab.address()
  tab.back()
  expect tab.address() == address and tab.is_visible("Tata Coumba")
}

test "only players=2 opens a match, and any other value is dropped" {
  players = each("2", "1", "3", "02", "two", "")
  tab = open_game("/?players={players}&market=balogun&crowd=7")
  if players == "2" {
    expect tab.address() == "/?market=balogun&crowd=7&players=2" and tab.is_focused("Set")
  } else {
    expect tab.address() == "/?market=balogun&crowd=7" and tab.is_visible("Chef Tunde")
  }
}

test "a link for two players that has no crowd opens the demo" {
  tab = open_game("/?market=balogun&players=2")
  expect tab.is_visible("Chef Tunde") and tab.address() == "/?market=balogun&players=2"
  tab.click("Start cooking")
  expect crowd_in_address(tab, :balogun) is not none
}
