// What the page says and shows of last orders.
import test_tabs { BrowserTab, becomes_true, css, role, wait }
import ./rules/fan { Sweep }
import ./rules/game { Game }
import ./rules/helpers { at, plain_sweeps, play_plain_turns, play_turn }
import ./rules/market { Market }
import ./rules/player { Player }
import ./rules/rival { next_sweep }
import ./rules/vector { Vector }
import ./steps {
  canvas_color, finish_day, finish_turn, has_main_button, open_game, open_mirrored_half_time,
  play_match_sweeps, play_solo_sweeps, whose_color,
}

with test_tabs

fn outcome(tab: BrowserTab) -> Text {
  (hungry, _) = tab.texts(css(".footnote"))[0].cut_text(" of 60 went home hungry.")
  tab.texts(css("dialog h2, .tally, .last-orders")).join(", ") + ", {hungry} hungry"
}

fn best_win_at_makola(tab: BrowserTab) -> Text {
  tab.press("escape")
  tab.click("Markets")
  best = tab.texts(css(".makola .best"))[0]
  tab.click("Close")
  tab.click("Result")
  best
}

test "only the eighth sweep's commentary mentions last orders, and they count as its sales" {
  set_time_limit(10m)
  tab = open_game("/?market=balogun&crowd=7")
  for _ in 0..7 {
    expect not tab.has_text(css(".commentary"), "Last orders")
    play_solo_sweeps(tab, 1)
  }

  expect tab.texts(css(".score b")) == ["17", "26"]
  expect tab.texts(css(".commentary"))[0].ends_with(". Mind their pepper! Last orders at closing.")
  tab.press("f")
  expect tab.texts(css(".commentary")) == ["Noses up…"]
  finish_turn()
  expect tab.texts(css(".score b")) == ["19", "36"]
  expect tab.texts(css(".commentary")) == ["You just sold 2, to your rival's 10."]
  wait(1s)
  expect outcome(tab) == "Chef Tunde wins, 19 to 36, Last orders: 1 to 3., 5 hungry"
  expect tab.texts(css(".takings li"))[7] == "2 10"
}

// Plays seven plain sweeps, and then presses `keys` and fans. Returns as the market closes.
fn play_to_closing(tab: BrowserTab, keys: [Text]) {
  play_solo_sweeps(tab, 7)
  for key in keys { tab.press(key) }
  tab.press("f")
  expect becomes_true(6s, () => tab.is_visible("Closed"))
  wait(200ms)
}

// Where the last orders are placed, in that game as the rules alone play it.
fn last_buyers(market: Market, seed: Int, last_sweep: Sweep) -> List<Vector> {
  var game = Game(market, seed)
  play_plain_turns(edit game, 7)
  play_turn(edit game, last_sweep, next_sweep(game))
  buyers = game.crowd.visitors.filter(visitor => visitor.plate?.is_last_order == true)
  buyers.map(visitor => visitor.shopper.position)
}

fn has_plate(tab: BrowserTab, buyer: Vector) -> Bool {
  rice = canvas_color(tab, buyer + at(-0.3, -0.76))
  (rice.r, rice.g, rice.b) == (0xe2, 0x54, 0x1c)
}

// The color of the "+1" over a buyer, however far it has risen.
fn plus_one(tab: BrowserTab, buyer: Vector) -> Player? {
  for step in 0..6 {
    color = whose_color(tab, buyer + at(0.0, -3.4 - 0.4 * F64(step)))
    if color is not none { return color }
  }

  none
}

test "last orders can lose a day, and a good last sweep can win it" {
  set_time_limit(15m)
  tab = open_game("/?market=makola&crowd=7")
  finish_day(tab)
  expect outcome(tab) == "Auntie Efua wins, 26 to 27, Last orders: 0 to 5., 7 hungry"
  expect tab.is_visible(role(:img, "0 of 3 stars")) and has_main_button(tab, "Try this crowd again")
  expect best_win_at_makola(tab) == "Not won yet"

  tab.press_in("Try this crowd again", "enter")
  tab.hover("Markets")
  play_to_closing(tab, List<Text>.filled(10, "up") + ["p"])
  buyers = last_buyers(:makola, 7, Sweep { angle: 0.0, power: 100, has_pepper: true })

  // The ninth plate is behind a neighbor's "+1".
  expect buyers.size == 9 and buyers.count(buyer => has_plate(tab, buyer)) == 8
  colors = buyers.map(buyer => plus_one(tab, buyer))
  expect colors.count(color => color == :orange) == 6
  expect colors.count(color => color == :blue) == 3

  wait(1s)
  expect outcome(tab) == "Your jollof wins!, 31 to 26, Last orders: 6 to 3., 3 hungry"
  expect tab.is_visible(role(:img, "1 of 3 stars")) and best_win_at_makola(tab) == "Won by 5"
}

test "a last order's +1 doesn't rise out of the picture" {
  set_time_limit(10m)
  tab = open_game("/?market=balogun&crowd=22")
  buyers = last_buyers(:balogun, 22, plain_sweeps.near)
  buyer = buyers.first_where(place => place.y < 5.5) else panic("one is by the top wall")
  play_to_closing(tab, [])
  wait(400ms)
  foot_of_badge = at(buyer.x, 2.0)
  expect whose_color(tab, foot_of_badge) == :blue
}

test "a best win from before there were last orders stays until it's beaten" {
  set_time_limit(15m)
  tab = open_game("/?market=makola&crowd=2")
  tab.store(:local, "records", `{"best_leads":{"makola":9}}`)
  finish_day(tab)
  expect tab.texts(css(".tally")) == ["31 to 25"] and tab.is_visible(role(:img, "2 of 3 stars"))
  expect best_win_at_makola(tab) == "Won by 9"

  tab.click("Try this crowd again")
  for _ in 0..3 { tab.press("up") }
  finish_day(tab)
  expect tab.texts(css(".tally")) == ["39 to 18"] and best_win_at_makola(tab) == "Won by 21"
}

test "both players are told of last orders, and take them, on both days of a match" {
  set_time_limit(15m)
  tab = open_game("/?market=sandaga&crowd=2&players=2")
  for (setter, fanner, score) in [("Blue", "Orange", "27 26"), ("Orange", "Blue", "26 27")] {
    play_match_sweeps(tab, 7)
    expect tab.texts(css("#turn")) == ["{setter}'s turn"]
    expect tab.texts(css(".commentary"))[0].ends_with(". Last orders at closing.")
    tab.press("f")
    expect tab.texts(css(".commentary"))
      == ["{fanner}'s turn {setter} has set. Last orders at closing."]
    tab.press("f")
    finish_turn()
    wait(1s)
    expect tab.texts(css(".score b")).join(" ") == score
    if tab.is_visible("Swap ends") {
      expect tab.is_visible("Day 1 is over, with 7 hungry.")
      expect tab.texts(css(".last-orders")) == ["Last orders: 2 to 1."]
      tab.press("enter")
      expect tab.texts(css(".score b, .day")) == ["0", "0", "Day 2 of 2 · Totals 27 to 26"]
    }
  }

  expect tab.texts(css("dialog h2, .tally")) == ["It's a draw", "Orange 53 to Blue 53"]
  expect not tab.is_visible(css(".last-orders"))
}

test "someone who smells both cooks exactly alike goes home hungry, as the help says" {
  set_time_limit(10m)
  tab = open_mirrored_half_time()
  expect tab.texts(css(".tally, .last-orders"))
    == ["Orange 25 to Blue 31", "Last orders: 10 to 15."]
  expect tab.is_visible("Day 1 is over, with 4 hungry.")
  tab.press("escape")
  tab.click("How to play")
  expect tab.has_text(css("dialog"), "someone who smells both exactly alike buys nothing")
}
