// The moving air, as an incompressible fluid. This is Jos Stam's "stable fluids" method on a
// staggered grid: each speed belongs to the edge between two cells, and is in cells per tick.
import ./floor { Floor, cell_at, cell_center, cell_count, columns, rows }
import ./vector { Vector }

// The share of its speed that the air keeps from one tick to the next.
const persistence = 0.992

// How much of the spin that the grid blurs away is put back.
const swirliness = 0.03

const pressure_rounds = 14
const over_relaxation = 1.8

// `eastward[cell]` blows in through the cell's west edge, and `southward[cell]` through its north.
pub type Wind {
  pub readonly eastward: List<F64>,
  pub readonly southward: List<F64>,
  floor: Floor,
  // The last tick's pressure is a good first guess at the next one's.
  pressure: List<F64>,
  // One over the number of a cell's open neighbors, or 0 if it has none or is solid itself.
  neighbor_share: List<F64>,
}
  claim @eastward.size == cell_count and @southward.size == cell_count

fn zeros() -> List<F64> { List.filled(cell_count, 0.0) }

pub fn Wind.new(floor: Floor) -> Wind {
  var neighbor_share = zeros()
  for cell in 0..cell_count {
    if not floor.is_open(cell) { continue }
    neighbors = [-columns, -1, 1, columns].count(offset => floor.is_open(cell + offset))
    if neighbors > 0 { neighbor_share[cell] = 1.0 / F64(neighbors) }
  }

  Wind { eastward: zeros(), southward: zeros(), floor, pressure: zeros(), neighbor_share }
}

pub fn Wind.at(self, point: Vector) -> Vector {
  Vector {
    x: interpolate(@eastward, point.x, point.y - 0.5),
    y: interpolate(@southward, point.x - 0.5, point.y),
  }
}

// Drags the air near `center` toward `velocity`, most firmly in the middle.
pub fn Wind.push(edit self, center: Vector, radius: F64, velocity: Vector) {
  corner = Vector { x: radius, y: radius }
  for cell in cell_at(center - corner)..=cell_at(center + corner) {
    offset = cell_center(cell) - center
    @eastward[cell] += (velocity.x - @eastward[cell]) * grip(offset.x - 0.5, offset.y, radius)
    @southward[cell] += (velocity.y - @southward[cell]) * grip(offset.x, offset.y - 0.5, radius)
  }
}

fn grip(x: F64, y: F64, radius: F64) -> F64 {
  0.4 * max(0.0, 1.0 - (x * x + y * y) / (radius * radius))
}

pub fn Wind.advance(edit self) {
  @carry_itself()
  @keep_swirling()
  @stop_at_walls()
  @relieve_pressure()
}

// Each edge takes the speed of the air that's about to arrive there.
fn Wind.carry_itself(edit self) {
  east = copy @eastward
  south = copy @southward
  for row in 1..rows - 1 {
    for column in 1..columns - 1 {
      cell = row * columns + column
      (x, y) = (F64(column), F64(row))
      (above, below) = (cell - columns, cell + columns)
      south_here = (south[cell - 1] + south[cell] + south[below - 1] + south[below]) / 4.0
      east_here = (east[above] + east[above + 1] + east[cell] + east[cell + 1]) / 4.0
      @eastward[cell] = persistence * interpolate(east, x - east[cell], y - south_here)
      @southward[cell] = persistence * interpolate(south, x - east_here, y - south[cell])
    }
  }
}

// Vorticity confinement: nudges the air round the middle of whichever eddy it's in.
fn Wind.keep_swirling(edit self) {
  // The spin is measured at each cell's northwest corner.
  var spin = zeros()
  for cell in columns..cell_count {
    spin[cell] =
      @southward[cell] - @southward[cell - 1] - @eastward[cell] + @eastward[cell - columns]
  }

  for cell in columns..cell_count - columns {
    x = spin[cell + 1].abs() - spin[cell - 1].abs()
    y = spin[cell + columns].abs() - spin[cell - columns].abs()
    nudge = 0.5 * swirliness * spin[cell] / ((x * x + y * y).sqrt() + 1e-4)
    @eastward[cell] += nudge * y
    @eastward[cell - columns] += nudge * y
    @southward[cell] -= nudge * x
    @southward[cell - 1] -= nudge * x
  }
}

fn Wind.stop_at_walls(edit self) {
  for cell in 0..cell_count {
    is_open = @floor.is_open(cell)
    if not (is_open and @floor.is_open(cell - 1)) { @eastward[cell] = 0.0 }
    if not (is_open and @floor.is_open(cell - columns)) { @southward[cell] = 0.0 }
  }
}

// Makes as much air leave each cell as enters it. This is what bends a gust round a stall, squeezes
// it through a doorway and turns it aside from another gust.
fn Wind.relieve_pressure(edit self) {
  var inflow = zeros()
  for cell in columns..cell_count - columns { inflow[cell] = @inflow(cell) }
  for _ in 0..pressure_rounds { relax(edit @pressure, inflow, @neighbor_share) }

  for cell in columns..cell_count - columns {
    if not @floor.is_open(cell) { continue }
    (west, north) = (cell - 1, cell - columns)
    if @floor.is_open(west) { @eastward[cell] += @pressure[west] - @pressure[cell] }
    if @floor.is_open(north) { @southward[cell] += @pressure[north] - @pressure[cell] }
  }
}

fn Wind.inflow(self, cell: Int) -> F64 {
  @eastward[cell] - @eastward[cell + 1] + @southward[cell] - @southward[cell + columns]
}

// One round of Gauss-Seidel. With an odd number of columns, every other cell makes a checkerboard,
// and going one color at a time favors neither end of the market. A solid cell's pressure stays 0.
fn relax(edit pressure: [F64], inflow: [F64], neighbor_share: [F64]) {
  for color in 0..2 {
    for cell in columns + color..cell_count - columns by 2 {
      around = pressure[cell - 1]
        + pressure[cell + 1]
        + pressure[cell - columns]
        + pressure[cell + columns]
      balanced = (around + inflow[cell]) * neighbor_share[cell]
      pressure[cell] += over_relaxation * (balanced - pressure[cell])
    }
  }
}

// Reads a grid of values between its points.
fn interpolate(values: [F64], x: F64, y: F64) -> F64 {
  (column, row) = (x.to_int_clamped(0, columns - 2), y.to_int_clamped(0, rows - 2))
  (across, down) = (x - F64(column), y - F64(row))
  (top, bottom) = (row * columns + column, (row + 1) * columns + column)
  upper = values[top] + (values[top + 1] - values[top]) * across
  lower = values[bottom] + (values[bottom + 1] - values[bottom]) * across
  upper + (lower - upper) * down
}
