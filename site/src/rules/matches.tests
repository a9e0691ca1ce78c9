import math { pi }
import random
import ./fan { sweep_ticks }
import ./game { turns_in_a_day }
import ./helpers { plain_sweeps, play_turn }
import ./market { Market }

// Each player in turn chooses the sweep for their end, and then it's played out.
fn play_sweep(edit contest: Match, edit game: Game, sweeps: Both<Sweep>) {
  for _ in 0..2 {
    contest.choose(edit game, sweeps.of(contest.end_to_aim(game)))
  }

  for _ in 0..sweep_ticks { game.advance() }
}

test "plain sweeps at Makola favor the near end, on both days" {
  set_time_limit(5m)
  var contest = Match(), game = Game(:makola, 2), setters = List<Player>()
  for day in 1..=2 {
    for turn in 0..turns_in_a_day {
      // It's too early or too late for this, except at half time.
      contest.swap_ends(edit game)
      expect contest.day() == day and game.turns_taken() == turn
      expect contest.is_under_way(game) == ((day, turn) != (1, 0))
      setters.push(contest.lineup().player_at(contest.end_to_aim(game)))
      play_sweep(edit contest, edit game, plain_sweeps)
    }

    expect contest.is_half_time(game) == (day == 1) and contest.is_under_way(game) == (day == 1)
  }

  contest.swap_ends(edit game)
  expect setters.map(player => player.title.first_bytes(1)).join("") == "OBOBOBOBBOBOBOBO"
  expect contest.first_day == Score { orange: 32, blue: 28 }
  expect contest.today(game) == Score { orange: 28, blue: 32 } and contest.today(game).hungry() == 0
  expect contest.totals(game) == Score { orange: 60, blue: 60 }
}

// Many of these ask for more energy or peppers than the cook has left.
fn wild_sweeps(seed: Int) -> List<Both<Sweep>> {
  var rng = random.new(seed)
  sweeps = List.filled_by(2 * turns_in_a_day, i => Sweep {
    angle: pi * F64(i % 2) + 2.0 * rng.float() - 1.0,
    power: 20 + rng.below(81),
    has_pepper: rng.below(2) == 0,
  })

  List.filled_by(turns_in_a_day, turn => Both { near: sweeps[2 * turn], far: sweeps[2 * turn + 1] })
}

test "a match that repeats each end's sweeps is a draw, and each day is an ordinary game" {
  set_time_limit(10m)
  market = each(Market.all)
  seed = 41 + Int(market)
  var contest = Match(), game = Game(market, seed), ordinary = Game(market, seed)
  for sweeps in wild_sweeps(seed) { play_turn(edit ordinary, sweeps.near, sweeps.far) }
  for _ in 1..=2 {
    contest.swap_ends(edit game)
    for sweeps in wild_sweeps(seed) { play_sweep(edit contest, edit game, sweeps) }
    expect game.crowd == ordinary.crowd and game.reserves == ordinary.reserves
  }

  expect sales_in(ordinary, :usual).leader() is not none and contest.totals(game).leader() is none
}
