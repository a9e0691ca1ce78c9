// Who comes to the market, where and when.
import math { pi, tau }
import random { Rng }
import ./floor { columns, rows, tile_size }
import ./market { Market }
import ./shopper { Shopper }
import ./vector { Vector }

pub const crowd_size = 2 * early_groups * group_size + waves * wave_size

// These groups are there at opening time, in each half of the market.
const early_groups = 6
const group_size = 3

// Then a wave comes in on each of the first turns, by each gate in turn.
const waves = 6
const wave_size = 4

// Each has a twin on the far side of the market's center, so that the start is fair.
pub fn early_shoppers(market: Market, edit rng: Rng) -> List<Shopper> {
  floor = market.floor()
  far_corner = Vector { x: F64(columns), y: F64(rows) }
  pots = [market.pot(:player), market.pot(:rival)]
  var shoppers = List<Shopper>()
  while shoppers.size < 2 * early_groups * group_size {
    center = Vector { x: far_corner.x * rng.float(), y: far_corner.y * rng.float() }
    heading = tau * rng.float()
    places = huddle(center, heading)
    if pots.any(pot => pot.distance_to(center) < 17.0) { continue }
    if not places.all(place => floor.is_open_at(place)) { continue }
    for position in places {
      shoppers.push(Shopper { position, heading, distance_walked: 10.0 * rng.float() })
      shoppers.push(Shopper {
        position: far_corner - position,
        heading: heading + pi,
        distance_walked: 10.0 * rng.float(),
      })
    }
  }

  shoppers
}

fn huddle(center: Vector, angle: F64) -> List<Vector> {
  List.filled_by(
    group_size,
    i => center + Vector.at_angle(angle + tau * F64(i) / F64(group_size)) * 2.0,
  )
}

const ticks_between_arrivals = 70

// Whoever steps in through a gate on this tick of this turn. Turns count from 0.
pub fn late_shopper(market: Market, turn: Int, tick: Int, edit rng: Rng) -> Shopper? {
  is_due = tick % ticks_between_arrivals == 0 and tick / ticks_between_arrivals < wave_size
  if turn >= waves or not is_due { return none }
  gates = market.places_of(:gate)
  gate = gates[turn % gates.size]
  inward = if gate.y < F64(rows) / 2.0 { pi / 2.0 } else { -pi / 2.0 }
  Shopper {
    position: gate + Vector.at_angle(inward) * F64(tile_size),
    heading: inward + 2.0 * (rng.float() - 0.5),
    distance_walked: 10.0 * rng.float(),
  }
}
