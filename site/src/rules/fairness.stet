// The proof that a match is fair. Nothing here is run.
import ./fan { Sweep }
import ./game { Game }
import ./market { Market }
import ./matches { Match }

// All that can happen during a day: whoever's turn it is chooses a sweep, or a tick passes.
pub type Move = choose(Sweep) | tick

data Stage { contest: Match, game: Game }

// Whatever was done at each end on day 1, doing it again on day 2 ends in a draw.
pub proof fn a_repeated_day_is_a_draw(market: Market, seed: Int, moves: [Move]) {
  claim if opening(market, seed) is some(day_one)
      and played(day_one, moves) is some(half_time)
      and half_time.game.phase is :closed
      and swapped(half_time) is some(day_two)
      and played(day_two, moves) is some(finish) {
    finish.contest.day() == 2 and finish.game.phase is :closed and is_level(finish)
  }

  if opening(market, seed) is some(day_one) and played(day_one, moves) is some(half_time) {
    keeps_the_day(day_one, moves)
    if half_time.game.phase is :closed and swapped(half_time) is some(day_two) {
      // Day 2 leaves day 1's score alone, and sells the same at each end.
      keeps_the_day(day_two, moves)
      goes_alike(day_one, day_two, moves)
    }
  }
}

spec fn is_level(stage: Stage) -> Bool { stage.contest.totals(stage.game).leader() is none }

// To a proof, each of these three is none if it doesn't return.
fn opening(market: Market, seed: Int) -> Stage? {
  Stage { contest: Match(), game: Game(market, seed) }
}

fn swapped(stage: Stage) -> Stage? {
  var contest = stage.contest, game = stage.game
  contest.swap_ends(edit game)
  Stage { contest, game }
}

fn moved(stage: Stage, move: Move) -> Stage? {
  var contest = stage.contest, game = stage.game
  match move {
    :choose(sweep) => contest.choose(edit game, sweep)
    :tick => game.advance()
  }

  Stage { contest, game }
}

spec fn played(stage: Stage, moves: [Move]) -> Stage? {
  if moves.is_empty() { return stage }
  played(try moved(stage, moves[0]), moves[1..])
}

proof fn keeps_the_day(start: Stage, moves: [Move]) {
  claim if played(start, moves) is some(finish) {
    finish.contest.first_day == start.contest.first_day
      and finish.game.market == start.game.market
      and finish.game.seed == start.game.seed
  }

  if not moves.is_empty() and moved(start, moves[0]) is some(next) {
    keeps_the_day(next, moves[1..])
  }
}

// How a day goes doesn't depend on which day it is, and so on who has which end.
proof fn goes_alike(one: Stage, other: Stage, moves: [Move]) {
  require identical(one.game, other.game)
    and identical(one.contest.set_sweep, other.contest.set_sweep)
  claim if played(one, moves) is some(finish) and played(other, moves) is some(others_finish) {
    identical(finish.game, others_finish.game)
  }

  if moves.is_empty() { return }
  if moved(one, moves[0]) is some(next) and moved(other, moves[0]) is some(others_next) {
    goes_alike(next, others_next, moves[1..])
  }
}
