// Who comes to the market, where and when.
import math { pi, tau }
import random { Rng }
import ./end { End }
import ./floor { Floor, columns, rows, tile_size }
import ./market { Market }
import ./shopper { Shopper }
import ./vector { Vector }

pub const crowd_size = 2 * early_groups * group_size + waves * wave_size

// These groups are there at opening time, in each half of the market.
const early_groups = 5
const group_size = 3

// Then a wave comes in on each of the first turns, by each gate in turn.
const waves = 6
const wave_size = 5

const far_corner = Vector { x: F64(columns), y: F64(rows) }

// Each has a twin on the far side of the market's center, so that the start is fair.
pub fn early_shoppers(market: Market, edit rng: Rng) -> List<Shopper> {
  claim result.size == arrived_before(0, 0)

  floor = market.floor()
  pots = End.all.map(end => market.pot(end))
  var shoppers = List<Shopper>()
  for _ in 0..early_groups {
    spots = List.filled_by(4, _ => free_spot(floor, pots, edit rng))
    center = spots.max_by(spot => elbow_room(spot, shoppers)) else panic("there are four spots")
    heading = tau * rng.float()
    for position in huddle(center) {
      shoppers.push(new_shopper(position, heading, edit rng))
      shoppers.push(new_shopper(far_corner - position, heading + pi, edit rng))
    }
  }

  shoppers
}

// Somewhere that a group can stand, and that's no gift to either cook.
fn free_spot(floor: Floor, pots: [Vector], edit rng: Rng) -> Vector {
  loop {
    spot = Vector { x: far_corner.x * rng.float(), y: far_corner.y * rng.float() }
    has_room = huddle(spot).all(place => floor.is_open_at(place))
    if has_room and pots.all(pot => pot.distance_to(spot) > 17.0) { return spot }
  }
}

fn elbow_room(spot: Vector, others: [Shopper]) -> F64 {
  others.map(other => other.position.distance_to(spot)).min() else 0.0
}

fn huddle(center: Vector) -> List<Vector> {
  List.filled_by(group_size, i => center + Vector.at_angle(tau * F64(i) / F64(group_size)) * 2.0)
}

fn new_shopper(position: Vector, heading: F64, edit rng: Rng) -> Shopper {
  Shopper { position, heading, haste: 0.8 + 0.4 * rng.float(), distance_walked: 10.0 * rng.float() }
}

const ticks_between_arrivals = 60

// How many people have come before this tick of this turn.
pub spec fn arrived_before(turn: Int, tick: Int) -> Int {
  of_this_wave = if turn < waves {
    min(tick.ceil_div(ticks_between_arrivals), wave_size)
  } else {
    0
  }

  2 * early_groups * group_size + min(turn, waves) * wave_size + of_this_wave
}

// Whoever steps in through a gate on this tick of this turn. Turns count from 0. The order of
// the gates is worth a few plates to one cook, so it depends on the day's seed.
pub fn late_shopper(market: Market, seed: Int, turn: Int, tick: Int, edit rng: Rng) -> Shopper? {
  is_due = tick % ticks_between_arrivals == 0 and tick / ticks_between_arrivals < wave_size
  if turn >= waves or not is_due { return none }
  gates = market.places_of(:gate)
  gate = gates[(seed.floor_mod(gates.size) + turn) % gates.size]
  inward = if gate.y < F64(rows) / 2.0 { pi / 2.0 } else { -pi / 2.0 }
  doorstep = gate + Vector.at_angle(inward) * F64(tile_size)
  new_shopper(doorstep, inward + 2.0 * rng.float() - 1.0, edit rng)
}
