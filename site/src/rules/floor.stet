// The market's floor is a grid of cells, each of them open or solid. Cells are numbered row by row,
// so a cell's neighbors are 1 and `columns` away. Walls and stalls come in tiles of several cells.
import ./vector { Vector }

pub const tiles_across = 29
pub const tiles_down = 17
pub const tile_size = 3
pub const columns = tiles_across * tile_size
pub const rows = tiles_down * tile_size
pub const cell_count = columns * rows

pub type Cell = Int where 0 <= it < cell_count

pub type Floor { open: List<Bool> }
  claim @open.size == cell_count
  // The market is walled in, so the end of one row never leads to the start of the next.
  claim every cell in 0..cell_count {
    if @open[cell] { is_inland(cell) }
  }

// Whether a cell has neighbors on all four sides.
pub fn is_inland(cell: Int) -> Bool {
  columns <= cell < cell_count - columns and 0 < cell % columns < columns - 1
}

// Asks about each tile by its column and row. The outermost cells are solid whatever the answer.
pub fn Floor.new(is_open_tile: fn(Int, Int) -> Bool) -> Floor {
  var open = List.filled(cell_count, false)
  for cell in 0..cell_count {
    if is_inland(cell) {
      open[cell] = is_open_tile(cell % columns / tile_size, cell / columns / tile_size)
    }
  }

  Floor { open }
}

pub fn Floor.is_open(self, cell: Cell) -> Bool { @open[cell] }
pub fn Floor.is_open_at(self, point: Vector) -> Bool { @open[cell_at(point)] }

// How far a straight line can go from `start` before it meets something solid, up to `limit`.
pub fn Floor.clearance(self, start: Vector, angle: F64, limit: F64) -> F64 {
  stride = 0.5
  direction = Vector.at_angle(angle)
  var distance = 0.0
  while distance < limit and @is_open_at(start + direction * (distance + stride)) {
    distance += stride
  }

  min(distance, limit)
}

// A point outside the market counts as being in the nearest cell of its outer wall.
pub fn cell_at(point: Vector) -> Cell {
  point.y.to_int_clamped(0, rows - 1) * columns + point.x.to_int_clamped(0, columns - 1)
}

pub fn cell_center(cell: Int) -> Vector {
  Vector { x: F64(cell % columns) + 0.5, y: F64(cell / columns) + 0.5 }
}

pub fn tile_center(column: Int, row: Int) -> Vector {
  Vector { x: F64(column) + 0.5, y: F64(row) + 0.5 } * F64(tile_size)
}
