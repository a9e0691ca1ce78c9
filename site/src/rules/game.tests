import math { pi }
import ./arrivals { crowd_size }
import ./floor { columns, rows }
import ./helpers { at, plain_sweeps, play_plain_turns, play_turn }
import ./score { sales_in }
import ./shopper { Shopper, faintest_scent }
import ./vector { Vector }

const at_the_back_wall = Sweep { angle: 0.0, power: 20 }

test "the early shoppers stand on open ground, in pairs that favor neither cook" (
  seed: Int,
  market: Market,
) {
  game = Game(market, seed)
  places = game.crowd.visitors.map(visitor => visitor.shopper.position)
  expect places.size == 30 and places.all(place => game.floor.is_open_at(place))
  for pair in places.chunks(2) {
    expect (pair[0] + pair[1]).distance_to(at(F64(columns), F64(rows))) < 1e-9
  }
}

test "a cook who fans into the market all day beats one who fans at a wall" {
  set_time_limit(2m)
  var game = Game(:makola, 1)
  for turn in 0..turns_in_a_day {
    expect game.phase == :aiming and game.turns_taken() == turn
    sold_before = game.crowd.plates_sold(:near)
    angle = if turn < 4 { -0.3 } else { 0.3 }
    play_turn(edit game, Sweep { angle, power: 90 }, at_the_back_wall)
    expect game.plates_sold_on_turn(:near, turn) == game.crowd.plates_sold(:near) - sold_before
  }

  score = sales_in(game, :usual)
  expect game.phase == :closed and score.leader() == :orange and score.lead() >= 10
  expect game.crowd.visitors.size == crowd_size == 60
  expect game.crowd.visitors.all(visitor => game.floor.is_open_at(visitor.shopper.position))
}

test "asking for more than a cook has left gains nothing" {
  greedy = Sweep { angle: 0.2, power: 100, has_pepper: true }
  var game = Game(:makola, 1)
  for _ in 0..2 { play_turn(edit game, greedy, at_the_back_wall) }
  var honest = copy game
  play_turn(edit game, greedy, at_the_back_wall)
  play_turn(edit honest, Sweep { angle: 0.2, power: 60 }, at_the_back_wall)
  expect game.air.aromas == honest.air.aromas
}

// Aroma can't keep up with a wind of a cell a tick. And one that blew hard out of both sides of a
// cell could ask for more than it holds, in which case the west or the north would be served first.
fn suits_the_drift(speeds: [F64], stride: Int) -> Bool {
  for cell in stride..cell_count {
    (near, far) = (speeds[cell - stride], speeds[cell])
    if not (far.abs() < 1.0) or (near < 0.0 < far and far - near > 0.45) { return false }
  }

  true
}

test "the wind stays sane when both cooks fan flat out, at each other or at their counters" {
  set_time_limit(4m)
  var game = Game(each(Market.all), 2)
  angle = each(0.0, 2.8)
  for _ in 0..2 {
    game.start_turn(Both {
      near: Sweep { angle, power: 100 },
      far: Sweep { angle: angle + 3.14, power: 100 },
    })

    for _ in 0..sweep_ticks {
      game.advance()
      expect suits_the_drift(game.air.wind.eastward, 1)
      expect suits_the_drift(game.air.wind.southward, columns)
    }
  }
}

// Where the early shoppers stand, and last of all, the first person to come in on this turn.
fn places_as_turn_begins(opening: Game, turn: Int) -> List<Vector> {
  var game = Game { ..opening, ticks: turn * sweep_ticks }
  game.start_turn(Both { near: at_the_back_wall, far: at_the_back_wall })
  game.advance()
  game.crowd.visitors.map(visitor => visitor.shopper.position)
}

test "the first wave doesn't come by the same gate on every day" {
  firsts = List.filled_by(10, seed => places_as_turn_begins(Game(:makola, seed), 0)[30])
  expect firsts.any(place => place.y < 6.0) and firsts.any(place => place.y > 45.0)
}

// A plan needn't be its own mirror image, so even a gate in the middle can be handier for one cook.
test "over many days, nobody who's there early or leads a wave starts off to one side" {
  set_time_limit(3m)
  market = each(Market.all)
  openings = List.filled_by(100, seed => Game(market, seed))
  middle = at(F64(columns), F64(rows)) / 2.0
  for turn in 0..6 {
    days = openings.map(opening => places_as_turn_begins(opening, turn))
    for person in 0..31 {
      expect 30 <= days.count(places => places[person].x < middle.x) <= 70
      expect 30 <= days.count(places => places[person].y < middle.y) <= 70
    }
  }
}

// The same person, as they'd be if the market were given half a turn.
fn turned_round(shopper: Shopper) -> Shopper {
  Shopper {
    ..shopper,
    position: at(F64(columns), F64(rows)) - shopper.position,
    heading: shopper.heading + pi,
  }
}

// No more shoppers come in on the last two turns, so nothing is left to chance.
fn last_two_turns(market: Market, shoppers: [Shopper]) -> Game {
  var crowd = Crowd()
  for shopper in shoppers { crowd.admit(shopper, 0) }
  Game { ..Game(market, 1), crowd, ticks: 6 * sweep_ticks }
}

fn from_the_other_end(sweep: Sweep) -> Sweep { Sweep { ..sweep, angle: sweep.angle + pi } }

// The claims can't see a wind, a drift or a shopper that leans toward one end of the market.
test "if the cooks swap ends, the same shoppers buy from the same cooks" {
  set_time_limit(3m)
  market = each(Market.all)
  shoppers = Game(market, 1).crowd.visitors.map(visitor => visitor.shopper)
  var game = last_two_turns(market, shoppers)
  var swapped = last_two_turns(market, shoppers.map(turned_round))
  for (near, far) in [
    (Sweep { angle: 0.4, power: 100, has_pepper: true }, Sweep { angle: 2.9, power: 70 }),
    (Sweep { angle: 0.3, power: 45 }, Sweep { angle: 2.8, power: 100, has_pepper: true }),
  ] {
    play_turn(edit game, near, far)
    play_turn(edit swapped, from_the_other_end(far), from_the_other_end(near))
  }

  for end in End.all {
    // Rounding can move a few specks, where a pot has millions.
    (aroma, twin) = (game.air.aromas.of(end), swapped.air.aromas.of(end.opposite()))
    for cell in 0..cell_count {
      expect (aroma.at(cell) - twin.at(cell_count - 1 - cell)).abs() <= 100
    }

    expect game.crowd.plates_sold(end) > 0
    expect game.crowd.visitors.map(visitor => visitor.bought_from(end))
      == swapped.crowd.visitors.map(visitor => visitor.bought_from(end.opposite()))
  }
}

fn plain_day(market: Market, seed: Int) -> Game {
  var game = Game(market, seed)
  for _ in 0..turns_in_a_day {
    expect End.all.all(end => game.crowd.last_orders(end) == 0)
    play_plain_turns(edit game, 1)
  }

  game
}

test "last orders add to what was sold at the pots" {
  set_time_limit(2m)
  (market, seed, at_the_pots, last_orders) = each(
    (Market.balogun, 7, [18, 33], [1, 3]),
    (Market.makola, 7, [26, 22], [0, 5]),
    (Market.makola, 3, [27, 23], [0, 4]),
    (Market.makola, 20, [28, 28], [0, 1]),
    (Market.albert, 3, [25, 33], [0, 0]),
  )

  game = plain_day(market, seed)
  for i, end in End.all {
    expect game.crowd.last_orders(end) == last_orders[i]
    expect game.crowd.plates_sold(end) == at_the_pots[i] + last_orders[i]
    expect List.filled_by(turns_in_a_day, turn => game.plates_sold_on_turn(end, turn)).sum()
      == game.crowd.plates_sold(end)
  }
}

test "someone who stands in aroma that's too faint to notice goes home hungry" {
  set_time_limit(2m)
  game = plain_day(:makola, 1)
  expect End.all.map(end => game.crowd.plates_sold(end)) == [29, 26]
  expect End.all.map(end => game.crowd.last_orders(end)) == [0, 4]
  hungry = game.crowd.visitors.filter(visitor => visitor.plate is none)
  scents = hungry.map(visitor => game.air.aromas.far.at(cell_at(visitor.shopper.position)))
  expect scents.size == 5 and scents.any(scent => scent > 0)
  expect scents.all(scent => scent < faintest_scent)
}

test "shoppers who can smell both cooks place last orders too" {
  set_time_limit(2m)
  var game = Game(:balogun, 5)
  for _ in 0..7 { play_turn(edit game, plain_sweeps.near, plain_sweeps.far) }

  play_turn(
    edit game,
    Sweep { angle: (-15.0).to_radians(), power: 100, has_pepper: true },
    Sweep { angle: (-165.0).to_radians(), power: 90, has_pepper: true },
  )

  expect End.all.map(end => game.crowd.last_orders(end)) == [9, 10]
  in_both = game.crowd.visitors.filter(visitor => {
    cell = cell_at(visitor.shopper.position)
    End.all.all(end => game.air.aromas.of(end).at(cell) >= faintest_scent)
  })

  expect End.all.map(end => in_both.count(visitor => visitor.ordered_last_from(end))) == [3, 3]
}
