// The rival is the computer's cook in a solo game, and always has the far end. They choose a sweep
// from what their opponent can see too, and before their opponent aims.
import random
import ./end { End }
import ./fan { Power, Sweep, power_to_reach, reach }
import ./game { Game }
import ./market { Market }
import ./shopper { Shopper }
import ./vector { Vector }

// `wobble` is the most that their aim is off by, in radians.
pub data Habits { softest: Power, hardest: Power, wobble: F64, pepper_turns: List<Int> = [] }

pub table habits_at(market: Market) -> Habits {
  :makola  => Habits { softest: 20, hardest: 55, wobble: 0.4, pepper_turns: [6] }
  :balogun => Habits { softest: 100, hardest: 100, wobble: 0.5, pepper_turns: [0, 7] }
  :albert  => Habits { softest: 40, hardest: 90, wobble: 0.15, pepper_turns: [2, 5] }
  :sandaga => Habits { softest: 50, hardest: 100, wobble: 0.03, pepper_turns: [1, 4] }
}

pub fn next_sweep(game: Game) -> Sweep { choose_sweep(game, :far, habits_at(game.market)) }

// Tries aiming at each hungry shopper in sight, and picks the sweep that would tempt the most.
pub fn choose_sweep(game: Game, end: End, habits: Habits) -> Sweep {
  pot = game.air.pot(end)
  in_sight = hungry_in_sight(game, pot)
  best = in_sight
    .map(shopper => sweep_toward(shopper.position - pot, habits))
    .max_by(sweep => in_sight.sum(shopper => appeal(sweep, end, pot, shopper)))
  sweep = best else sweep_toward(game.air.pot(end.opposite()) - pot, habits)

  var rng = random.stream(game.seed, game.turns_taken() + 1)
  angle = sweep.angle + habits.wobble * (2.0 * rng.float() - 1.0)
  has_pepper = habits.pepper_turns.has(game.turns_taken())
  game.reserves.of(end).limit(Sweep { ..sweep, angle, has_pepper })
}

fn hungry_in_sight(game: Game, pot: Vector) -> List<Shopper> {
  hungry =
    game.crowd.visitors.filter(visitor => visitor.plate is none).map(visitor => visitor.shopper)
  hungry.filter(shopper => {
    offset = shopper.position - pot
    game.floor.clearance(pot, offset.angle(), offset.length()) == offset.length()
  })
}

// A sweep has to go some way past a shopper, to reach them while there's still time to walk back.
const overshoot = 12.0

fn sweep_toward(offset: Vector, habits: Habits) -> Sweep {
  power = power_to_reach(offset.length() + overshoot)
  Sweep { angle: offset.angle(), power: min(max(power, habits.softest), habits.hardest) }
}

const trail_half_width = 8.0
const contested_from = 22.0

// Someone near the pot can wait, unless they're already on the way and would lose the trail.
// Someone further off has to be won before the other cook wins them.
fn appeal(sweep: Sweep, end: End, pot: Vector, shopper: Shopper) -> Int {
  offset = shopper.position - pot
  along = offset.length() * (offset.angle() - sweep.angle).cos()
  aside = offset.length() * (offset.angle() - sweep.angle).sin().abs()
  if not (0.0 < along < reach(sweep.power)) or aside > trail_half_width { return 0 }
  if along > contested_from { 3 } else if shopper.craving == end { 2 } else { 1 }
}
