import ./helpers { at, divided_floor, empty_floor, floor_with_doorway }

data Jet { center: Vector, velocity: Vector }

const from_the_west = Jet { center: at(20.0, 25.5), velocity: at(0.7, 0.0) }

// The head of a jet moves at about a third of its speed, so this gives it time to cross the room.
fn blowing(floor: Floor, jets: [Jet]) -> Wind {
  var wind = Wind(floor)
  for _ in 0..240 {
    for jet in jets { wind.push(jet.center, 4.0, jet.velocity) }
    wind.advance()
  }

  wind
}

test "a jet carries on well past where it's pushed, and curls back on both sides" {
  wind = blowing(empty_floor(), [from_the_west])
  expect wind.at(at(40.0, 25.5)).x > 0.4
  expect wind.at(at(40.0, 12.0)).x < 0.0 and wind.at(at(40.0, 39.0)).x < 0.0
}

test "air doesn't pile up anywhere" {
  wind = blowing(floor_with_doorway(), [from_the_west])
  for cell in columns..cell_count - columns { expect wind.inflow(cell).abs() < 0.005 }
}

test "a jet blows through a doorway, but the air behind a wall stays quite still" {
  expect blowing(floor_with_doorway(), [from_the_west]).at(at(38.0, 25.5)).x > 0.35
  expect blowing(divided_floor(), [from_the_west]).at(at(34.0, 25.5)) == at(0.0, 0.0)
}

test "a jet parts round a stall" {
  wind = blowing(Floor((column, row) => (column, row) != (10, 8)), [from_the_west])
  expect wind.at(at(29.5, 23.5)).y < -0.1 and wind.at(at(29.5, 27.5)).y > 0.1
}

test "one jet deflects another" {
  from_the_north = Jet { center: at(32.0, 13.0), velocity: at(0.0, 0.7) }
  alone = blowing(empty_floor(), [from_the_west])
  crossed = blowing(empty_floor(), [from_the_west, from_the_north])
  (straight_on, aside) = (at(42.0, 25.5), at(39.0, 32.5))
  expect crossed.at(straight_on).x < alone.at(straight_on).x - 0.3
  expect crossed.at(aside).x > 0.2 and crossed.at(aside).y > 0.2
}
