// One cook's aroma. It's counted in whole specks, which only ever move between open cells that are
// side by side. The wind proposes how many should move, and no wind can break the claims here.
import ./floor { Cell, Floor, cell_count, columns }

// Each tick, one speck in this many fades away. Older aroma is therefore fainter, which is what
// lets a nose follow it back to the pot.
const lifetime_ticks = 65

pub type Aroma { pub readonly floor: Floor, pub readonly pot: Cell, specks: List<Int> }
  claim @specks.size == cell_count
  claim every cell in 0..cell_count { @specks[cell] >= 0 }
  // There's never any aroma inside a wall.
  claim every cell in 0..cell_count { @floor.is_open(cell) or @specks[cell] == 0 }
  // Nor is there ever any in a room that's walled off from the pot.
  claim every room: List<Bool> {
    if is_walled_off(room, @floor) and not room[@pot] { is_odorless(room, @specks) }
  }
  claim every method { identical(@floor, old @floor) and @pot == old @pot }

// A room is any set of cells. It's walled off if no open cell in it is beside an open one outside.
spec fn is_walled_off(room: [Bool], floor: Floor) -> Bool {
  room.size == cell_count
    and has_no_way_out(room, floor, 1)
    and has_no_way_out(room, floor, columns)
}

spec fn has_no_way_out(room: [Bool], floor: Floor, stride: Int) -> Bool {
  require room.size == cell_count, stride > 0

  every cell in stride..cell_count {
    if floor.is_open(cell - stride) and floor.is_open(cell) { room[cell - stride] == room[cell] }
  }
}

spec fn is_odorless(room: [Bool], specks: [Int]) -> Bool {
  require room.size == specks.size

  every cell in 0..room.size {
    if room[cell] { specks[cell] == 0 }
  }
}

pub fn Aroma.new(floor: Floor, pot: Cell) -> Aroma {
  Aroma { floor, pot, specks: List.filled(cell_count, 0) }
}

pub fn Aroma.at(self, cell: Cell) -> Int { @specks[cell] }

// Tops up the pot's cell and the four beside it to `strength`. Aroma appears nowhere else. Since it
// can't pile up there, a puff never leaves smelling stronger than the pot itself.
pub fn Aroma.simmer(edit self, strength: Size) {
  claim every cell in 0..cell_count { @at(cell) == (old self).topped_up(cell, strength) }

  if not @floor.is_open(@pot) { return }
  for cell in [@pot, @pot - 1, @pot + 1, @pot - columns, @pot + columns] {
    if @floor.is_open(cell) { @specks[cell] = max(@specks[cell], strength) }
  }
}

pub spec fn Aroma.topped_up(self, cell: Cell, strength: Int) -> Int {
  is_by_the_pot = (cell - @pot).abs() <= 1 or (cell - @pot).abs() == columns
  is_fed = is_by_the_pot and @floor.is_open(@pot) and @floor.is_open(cell)
  if is_fed { max(@at(cell), strength) } else { @at(cell) }
}

pub fn Aroma.fade(edit self) {
  claim every cell in 0..cell_count { @at(cell) <= (old self).at(cell) }

  for cell in 0..cell_count { @specks[cell] -= @specks[cell].ceil_div(lifetime_ticks) }
}

pub table Axis | stride: Int {
  eastward     | 1
  southward    | columns
}

// Carries the aroma along one axis for a tick. `speeds[cell]` is the wind that blows into that cell
// from the one before it, in cells per tick.
pub fn Aroma.drift(edit self, axis: Axis, speeds: [F64]) {
  require speeds.size == cell_count
  claim @specks.sum() == old @specks.sum()

  // Aroma never jumps over a cell, so it can't jump over a wall: a cell can gain no more than its
  // two neighbors had.
  claim every cell in columns..cell_count - columns {
    @specks[cell]
      <= (old @specks)[cell - axis.stride] + (old @specks)[cell] + (old @specks)[cell + axis.stride]
  }

  // Every speck that a cell gains or loses has crossed an edge that it shares with an open cell.
  claim any flows: List<Int> { is_moved(old @specks, @specks, flows, axis.stride, @floor) }

  stride = axis.stride
  before = copy @specks
  spec var flows = List.filled(cell_count, 0)
  for cell in stride..cell_count {
    invariant every i in cell..cell_count { @specks[i] == before[i] }
    invariant is_moved(before, @specks, flows, stride, @floor)

    previous = cell - stride
    if not @floor.is_open(previous) or not @floor.is_open(cell) { continue }
    available = min(before[previous], @specks[previous])
    moved =
      proposed_flow(before, cell, stride, speeds[cell]).to_int_clamped(-before[cell], available)
    @specks[previous] -= moved
    @specks[cell] += moved
    spec flows[cell] = moved
  }
}

// `flows[cell]` specks have come into that cell from the one before it, or gone back if it's
// negative. None crosses a wall's edge, and none crosses two edges.
spec fn is_moved(before: [Int], after: [Int], flows: [Int], stride: Int, floor: Floor) -> Bool {
  require before.size == cell_count, after.size == cell_count, 0 < stride <= columns

  flows.size == cell_count and every cell in 0..cell_count {
    is_open_edge = cell >= stride and floor.is_open(cell - stride) and floor.is_open(cell)
    (if is_open_edge {
      -before[cell] <= flows[cell] <= before[cell - stride]
    } else {
      flows[cell] == 0
    }) and after[cell] == before[cell] + flows[cell] - (flows.get(cell + stride) else 0)
  }
}

// Even in still air, this share of the difference between two cells evens out each tick.
const diffusion = 0.015

// How many specks would cross into `cell` from the one before it. This is an upwind flow with van
// Leer's correction, without which a swirl would blur away before it had curled.
fn proposed_flow(specks: [Int], cell: Int, stride: Int, speed: F64) -> F64 {
  (near, far) = (F64(specks[cell - stride]), F64(specks[cell]))
  if near == 0.0 and far == 0.0 { return 0.0 }
  carried = if speed > 0.0 {
    near + (1.0 - speed) * half_slope(near - F64(specks[cell - 2 * stride]), far - near)
  } else {
    far - (1.0 + speed) * half_slope(far - near, F64(specks[cell + stride]) - far)
  }

  speed * carried + diffusion * (near - far)
}

// At a peak or a trough the slope is flat, so that the correction never makes a new one.
fn half_slope(rise_in: F64, rise_out: F64) -> F64 {
  if rise_in * rise_out > 0.0 { rise_in * rise_out / (rise_in + rise_out) } else { 0.0 }
}
