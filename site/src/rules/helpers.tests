// Floors and turns for other tests to use. The page's own helpers are in ../steps.tests.
import math { pi }
import ./end { Both }
import ./fan { Sweep, sweep_ticks }
import ./floor { Floor }
import ./game { Game }
import ./rival { next_sweep }
import ./vector { Vector }

pub fn at(x: F64, y: F64) -> Vector { Vector { x, y } }

pub fn empty_floor() -> Floor { Floor((_, _) => true) }

// A wall runs from north to south, between x = 30 and x = 33.
pub fn divided_floor() -> Floor { Floor((column, _) => column != 10) }

// The same wall has a doorway, between y = 21 and y = 30, and a gap at each end.
pub fn floor_with_doorway() -> Floor {
  Floor((column, row) => column != 10 or row is 0..=1 | 7..=9 | 15..=16)
}

// What Set or Fan does at each end, if the opening aim is left as it is.
pub const plain_sweeps = Both {
  near: Sweep { angle: 0.0, power: 50 },
  far: Sweep { angle: pi, power: 50 },
}

pub fn play_turn(edit game: Game, near: Sweep, far: Sweep) {
  game.start_turn(Both { near, far })
  for _ in 0..sweep_ticks { game.advance() }
}

// Plain sweeps against the market's rival, as in a solo game.
pub fn play_plain_turns(edit game: Game, count: Int) {
  for _ in 0..count { play_turn(edit game, plain_sweeps.near, next_sweep(game)) }
}
