import ./helpers { play_turn }
import ./score { sales_in }

test "a rival fans into the market, as hard as their habits allow" (seed: Int, market: Market) {
  sweep = next_sweep(Game(market, seed))
  expect habits_at(market).softest <= sweep.power <= habits_at(market).hardest
  expect sweep.angle.cos() < 0.8
}

test "a steady hand aims straight at a hungry shopper" (seed: Int) {
  game = Game(:makola, seed)
  sweep = choose_sweep(game, :far, Habits { softest: 20, hardest: 100, wobble: 0.0 })
  pot = game.air.pot(:far)
  expect game.crowd.visitors.any(visitor => (visitor.shopper.position - pot).angle() == sweep.angle)
}

test "a sweep appeals only to shoppers who are in its path" {
  sweep = Sweep { angle: 0.0, power: 80 }
  appeals = [(20.0, 3.0), (40.0, -3.0), (20.0, 9.0), (60.0, 0.0), (-5.0, 0.0)].map(((x, y)) => {
    appeal(sweep, :far, Vector {}, Shopper { position: Vector { x, y }, heading: 0.0 })
  })

  expect appeals == [1, 3, 0, 0, 0]
}

test "every rival soon leads a player who fans at the back wall" {
  set_time_limit(2m)
  var game = Game(each(Market.all), 0)
  for _ in 0..3 {
    play_turn(edit game, Sweep { angle: 3.0, power: 20 }, next_sweep(game))
  }

  expect sales_in(game, :usual).leader() == :blue and game.crowd.plates_sold(:far) >= 8
}
