import ./floor { cell_at, cell_count }
import ./helpers { at, divided_floor, empty_floor }

// A round cloud, about ten cells in radius, that has spread from one point in still air.
fn cloud(center: Vector, specks: Int) -> Aroma {
  var aroma = Aroma(empty_floor(), cell_at(center))
  aroma.simmer(specks)
  calm = List.filled(cell_count, 0.0)
  for _ in 0..300 {
    aroma.drift(:eastward, calm)
    aroma.drift(:southward, calm)
  }

  aroma
}

const west = at(35.5, 22.5)
const east = at(45.5, 28.5)

fn after_walking(start: Vector, aromas: Both<Aroma>) -> Shopper {
  // They start out facing neither cloud.
  var shopper = Shopper { position: start, heading: (east - west).angle() + pi / 2.0 }
  for _ in 0..120 {
    shopper.decide(aromas)
    shopper.walk(aromas.near.floor)
  }

  shopper
}

test "a shopper between two clouds walks to the middle of the stronger" {
  (near, far, end, middle) = each((3, 2, End.near, west), (2, 3, End.far, east))
  aromas = Both { near: cloud(west, near * 100_000_000), far: cloud(east, far * 100_000_000) }

  shopper = after_walking(at(40.5, 25.5), aromas)
  expect shopper.craving == end
  expect shopper.position.distance_to(middle) < 2.5
}

test "whichever way a shopper faces, they turn the short way round to where the scent is stronger" {
  aromas = Both { near: cloud(west, 100_000_000), far: cloud(east, 0) }
  for eighth in 0..8 {
    uphill = F64(eighth) * pi / 4.0
    for laps in [-2.0, 0.0, 1.0] {
      for error in [-3.0, -1.0, -0.1, 0.0, 0.1, 1.0, 3.0] {
        wanted = uphill + 2.0 * pi * laps
        var shopper = Shopper {
          position: west - Vector.at_angle(uphill) * 4.0,
          heading: wanted + error,
        }

        shopper.decide(aromas)
        expect (shopper.heading - wanted).abs().is_near(max(error.abs() - 0.16, 0.0), 0.001)
      }
    }
  }
}

test "a shopper right beside a pot that they can't smell strolls as if it weren't there" {
  aromas = Both { near: cloud(west, faintest_scent - 1), far: cloud(east, 0) }
  shopper = after_walking(at(36.5, 23.5), aromas)
  expect shopper.craving is none
  expect shopper == after_walking(at(36.5, 23.5), Both { ..aromas, near: cloud(east, 0) })
}

test "a stroller turns back from a wall" {
  floor = divided_floor()
  var shopper = Shopper { position: at(29.5, 20.0), heading: 0.0 }
  for _ in 0..200 { shopper.walk(floor) }
  expect shopper.position.x < 28.0
}
