import random
import ./floor { cell_at, cell_center }
import ./helpers { at, divided_floor, empty_floor, floor_with_doorway }

// A million specks, in five cells.
fn puff(floor: Floor) -> Aroma {
  var aroma = Aroma(floor, cell_at(at(20.5, 25.5)))
  aroma.simmer(200_000)
  aroma
}

fn blown(take aroma: Aroma, axis: Axis, speed: F64, ticks: Int) -> Aroma {
  speeds = List.filled(cell_count, speed)
  for _ in 0..ticks { aroma.drift(axis, speeds) }
  aroma
}

fn thickest(aroma: Aroma) -> Int? { aroma.specks.find(try aroma.specks.max()) }

fn specks_past_wall(aroma: Aroma) -> Int {
  List
    .filled_by(cell_count, cell => if cell_center(cell).x > 30.0 { aroma.at(cell) } else { 0 })
    .sum()
}

test "a puff travels at the speed of the wind, whichever way that blows" {
  (axis, speed, end) = each(
    (Axis.eastward, 0.5, at(30.5, 25.5)),
    (Axis.eastward, -0.5, at(10.5, 25.5)),
    (Axis.southward, 0.5, at(20.5, 35.5)),
    (Axis.southward, -0.25, at(20.5, 20.5)),
  )
  expect thickest(blown(puff(empty_floor()), axis, speed, 20)) == cell_at(end)
}

test "a puff goes through a doorway, and stops at a wall" {
  expect specks_past_wall(blown(puff(floor_with_doorway()), :eastward, 0.5, 60)) > 999_000
  expect specks_past_wall(blown(puff(divided_floor()), :eastward, 0.5, 60)) == 0
}

test "in still air a puff spreads evenly" {
  aroma = blown(puff(empty_floor()), :eastward, 0.0, 1)
  expect aroma.specks[aroma.pot - 2..aroma.pot + 3] == [3000, 197_000, 200_000, 197_000, 3000]
}

test "a puff loses half its strength in 45 ticks" {
  var aroma = puff(empty_floor())
  for _ in 0..45 { aroma.fade() }
  expect 490_000 < aroma.specks.sum() < 510_000
}

test "not even an impossible gale gets a speck through a wall" {
  var rng = random.new(each(0..4))
  var aroma = puff(divided_floor())
  for _ in 0..80 {
    gale = List.filled_by(cell_count, _ => 3.0 + 4.0 * rng.normal())
    for axis in Axis.all { aroma.drift(axis, gale) }
  }

  expect specks_past_wall(aroma) == 0
  expect aroma.specks.sum() == 1_000_000
}
