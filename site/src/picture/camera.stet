// How the market is fitted to the canvas. On a tall canvas it's turned a quarter of the way round,
// which puts the near end at the bottom.
import math { pi }
import ../rules/floor { columns }
import ../rules/vector { Vector }

// The canvas's size, in pixels.
pub data Camera { width: F64, height: F64 }

pub fn Camera.is_turned(self) -> Bool { @height > @width }

pub fn Camera.rotation(self) -> F64 {
  if @is_turned() { -pi / 2.0 } else { 0.0 }
}

pub fn Camera.pixels_per_cell(self) -> F64 { max(@width, @height) / F64(columns) }

// Where a place in the market is, in cells from the top left corner of the canvas.
pub fn Camera.on_screen(self, place: Vector) -> Vector {
  if @is_turned() { Vector { x: place.y, y: F64(columns) - place.x } } else { place }
}

// The place in the market that a pixel shows.
pub fn Camera.place_at(self, pixel: Vector) -> Vector {
  cells = pixel / @pixels_per_cell()
  if @is_turned() { Vector { x: F64(columns) - cells.y, y: cells.x } } else { cells }
}
