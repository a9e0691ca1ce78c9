// Floors for other tests to use.
import ./floor { Floor }
import ./vector { Vector }

pub fn at(x: F64, y: F64) -> Vector { Vector { x, y } }

pub fn empty_floor() -> Floor { Floor((_, _) => true) }

// A wall runs from north to south, between x = 30 and x = 33.
pub fn divided_floor() -> Floor { Floor((column, _) => column != 10) }

// The same wall has a doorway, between y = 21 and y = 30, and a gap at each end.
pub fn floor_with_doorway() -> Floor {
  Floor((column, row) => column != 10 or row is 0..=1 | 7..=9 | 15..=16)
}
