// Contour lines round an aroma, like those round a hill on a map.
import ../rules/aroma { Aroma }
import ../rules/floor { cell_center, cell_count, columns }
import ../rules/vector { Vector }

// The offsets to a cell's neighbors, clockwise from the west.
const sides = [-1, -columns, 1, columns]
const west = 0

// A cell that's inside the contour, and a side of it whose neighbor isn't.
data Edge { cell: Int, side: Int }

// The closed loops that surround every cell with at least `level` specks. A loop round a cloud goes
// clockwise and one round a hole goes the other way, so that filling them leaves the holes empty.
pub fn outlines(aroma: Aroma, level: Int) -> List<List<Vector>> {
  require level > 0

  var loops = List<List<Vector>>(), is_traced = List.filled(cell_count, false)
  for cell in 1..cell_count {
    if aroma.at(cell) < level or aroma.at(cell - 1) >= level or is_traced[cell] { continue }
    start = Edge { cell, side: west }
    var points = List<Vector>(), edge = start
    while points.is_empty() or edge != start {
      if edge.side == west { is_traced[edge.cell] = true }
      points.push(edge.crossing(aroma, level))
      edge = edge.next(aroma, level)
    }

    loops.push(points)
  }

  loops
}

// The contour turns right round its cell, goes straight on, or turns left into a corner.
fn Edge.next(self, aroma: Aroma, level: Int) -> Edge {
  ahead = @cell + sides[(@side + 1) % 4]
  if aroma.at(ahead) < level { return Edge { cell: @cell, side: (@side + 1) % 4 } }
  diagonal = ahead + sides[@side]
  if aroma.at(diagonal) < level { return Edge { cell: ahead, side: @side } }
  Edge { cell: diagonal, side: (@side + 3) % 4 }
}

// Aroma thins by a factor from cell to cell, so its logarithm is what changes in a straight line.
fn Edge.crossing(self, aroma: Aroma, level: Int) -> Vector {
  neighbor = @cell + sides[@side]
  (inside, outside) = (F64(aroma.at(@cell)), F64(aroma.at(neighbor)))

  // Half a speck less keeps a cell that's exactly at the level inside the line, and not on it.
  line = F64(level) - 0.5
  share = if outside == 0.0 { 0.6 } else { (inside / line).ln() / (inside / outside).ln() }
  cell_center(@cell) + (cell_center(neighbor) - cell_center(@cell)) * share
}
