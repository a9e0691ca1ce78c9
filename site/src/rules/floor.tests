import ./helpers { at, divided_floor, empty_floor, floor_with_doorway }

test "a solid tile covers three cells each way" {
  ground = Floor((column, row) => (column, row) != (2, 1))
  solid = List
    .filled_by(cell_count, cell => cell)
    .filter(cell => is_inland(cell) and not ground.is_open(cell))
  expect solid.size == 9
  expect cell_center(solid[0]) == at(6.5, 3.5) and cell_center(solid[8]) == at(8.5, 5.5)
  expect cell_center(solid[4]) == tile_center(2, 1)
}

test "everything outside the market is solid" {
  point = each(at(-5.0, 20.0), at(900.0, 20.0), at(20.0, -1.0), at(20.0, 51.0), at(F64.nan(), 9.0))
  expect not empty_floor().is_open_at(point)
}

test "a straight line stops at a wall, and goes through a doorway" {
  expect divided_floor().clearance(at(10.0, 25.0), 0.0, 40.0) == 19.5
  expect floor_with_doorway().clearance(at(10.0, 25.0), 0.0, 40.0) == 40.0
}
