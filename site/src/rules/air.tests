import ./fan { reach, sweep_ticks }
import ./floor { cell_count }
import ./helpers { at, divided_floor, empty_floor }
import ./shopper { faintest_scent }

const pots = Both { near: at(10.5, 25.5), far: at(76.5, 25.5) }

fn after_a_turn(floor: Floor, sweeps: [(End, Sweep)]) -> Air {
  var air = Air(floor, pots)
  for _ in 0..sweep_ticks {
    for (end, sweep) in sweeps { air.fan(end, sweep) }
    air.advance()
  }

  air
}

// Every place where the near end's jollof can be smelled.
fn scented(air: Air) -> List<Vector> {
  List
    .filled_by(cell_count, cell => cell)
    .filter(cell => air.aromas.near.at(cell) >= faintest_scent)
    .map(cell_center)
}

fn furthest(air: Air) -> F64 {
  scented(air).map(place => place.distance_to(pots.near)).max() else 0.0
}

test "the aroma goes about as far as the aim says" {
  sweep = Sweep { angle: 0.1, power: each(20, 60, 100) }
  expect furthest(after_a_turn(empty_floor(), [(:near, sweep)])).is_near(reach(sweep.power), 4.0)
}

test "one cook's gust holds back the other's" {
  near = (End.near, Sweep { angle: 0.0, power: 80 })
  far = (End.far, Sweep { angle: 3.1, power: 100 })
  unopposed = after_a_turn(empty_floor(), [near])
  opposed = after_a_turn(empty_floor(), [near, far])
  expect scented(unopposed).has(at(48.5, 25.5)) and not scented(opposed).has(at(48.5, 25.5))
}

test "the hardest sweep takes the aroma up to a wall, and no further" {
  air = after_a_turn(divided_floor(), [(:near, Sweep { angle: 0.0, power: 100 })])
  expect scented(air).map(place => place.x).max() == 29.5
}

test "a pepper makes the same trail five times as strong" {
  plain = Sweep { angle: 0.0, power: 50 }
  strengths = [plain, Sweep { ..plain, has_pepper: true }].map(sweep => {
    after_a_turn(empty_floor(), [(:near, sweep)]).aromas.near.at(cell_at(at(25.0, 25.5)))
  })

  expect (F64(strengths[1]) / F64(strengths[0])).is_near(5.0, 0.05)
}
