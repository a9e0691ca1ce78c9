import random
import ./fan { sweep_ticks }
import ./game { turns_in_a_day }

test "the early shoppers start on no scent, well away from the pots, and face as their twins do" (
  seed: Int,
  market: Market,
) {
  var rng = random.new(seed)
  shoppers = early_shoppers(market, edit rng)
  for shopper in shoppers {
    expect shopper.craving is none and 0.8 <= shopper.haste <= 1.2
    expect End.all.all(end => market.pot(end).distance_to(shopper.position) > 15.0)
  }

  for pair in shoppers.chunks(2) { expect (pair[1].heading - pair[0].heading).is_near(pi, 1e-9) }
}

test "five shoppers walk in on each of the first six turns, by each gate in turn" (
  seed: Int,
  market: Market,
) {
  var rng = random.new(seed)
  floor = market.floor()
  for turn in 0..turns_in_a_day {
    wave = List
      .filled_by(sweep_ticks, tick => late_shopper(market, seed, turn, tick, edit rng))
      .filter_map(arrival => arrival)
    expect wave.size == (if turn < 6 { 5 } else { 0 })

    is_north = (turn % 2 == 0) == (seed % 2 == 0)
    gate = market.places_of(:gate)[if is_north { 0 } else { 1 }]
    inward = Vector { y: if is_north { 1.0 } else { -1.0 } }
    for shopper in wave {
      expect shopper.position.distance_to(gate + inward * 3.0) < 1e-9
      expect floor.is_open_at(shopper.position) and shopper.craving is none
      expect shopper.heading.sin() * inward.y > 0.5
    }
  }
}

test "on average, shoppers set off toward neither end, and not toward the nearer pot" {
  market = each(Market.all)
  pots = End.all.map(end => market.pot(end))
  var rng = random.new(1)
  for turn in 0..2 {
    late =
      List.filled_by(1000, _ => late_shopper(market, 1, turn, 0, edit rng) else panic("one is due"))
    expect (late.sum(shopper => shopper.heading.cos()) / 1000.0).abs() < 0.07
  }

  early = List.filled_by(100, _ => early_shoppers(market, edit rng)).flat_map(crowd => crowd)
  homing = early.sum(shopper => {
    pot = pots.min_by(pot => pot.distance_to(shopper.position)) else panic("there are two pots")
    (shopper.heading - (pot - shopper.position).angle()).cos()
  })

  expect (homing / F64(early.size)).abs() < 0.15
}
