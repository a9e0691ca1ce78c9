import ../rules/helpers { at }

test "the west of the market is on the left of a wide canvas, and at the bottom of a tall one" {
  (camera, pixel) = each(
    (Camera { width: 870.0, height: 510.0 }, at(100.0, 200.0)),
    (Camera { width: 510.0, height: 870.0 }, at(200.0, 770.0)),
  )
  expect camera.on_screen(at(10.0, 20.0)) * camera.pixels_per_cell() == pixel
  expect camera.place_at(pixel) == at(10.0, 20.0)
}
