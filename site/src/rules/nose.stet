// All that a shopper can learn about the cooks.
import ./aroma { Aroma }
import ./floor { Cell, cell_at, cell_count, columns }
import ./vector { Vector }

// How strong a scent is at one spot, and which way it gets stronger.
pub data Whiff { strength: Int = 0, rise: Vector = Vector {} }

// A shopper is three cells wide, and smells the cell that they're centered on and the four that
// touch it. A wall neither draws them nor puts them off.
pub fn sniff(aroma: Aroma, position: Vector) -> Whiff {
  spec here = cell_at(position)
  claim result.strength == aroma.at(here)
  claim if aroma.floor.is_open(here) {
    identical(result.rise.x, F64(rise_across(aroma, here, 1)))
      and identical(result.rise.y, F64(rise_across(aroma, here, columns)))
  }

  cell = cell_at(position)
  if not aroma.floor.is_open(cell) { return Whiff {} }
  eastward = beside(aroma, cell, 1) - beside(aroma, cell, -1)
  southward = beside(aroma, cell, columns) - beside(aroma, cell, -columns)
  Whiff { strength: aroma.at(cell), rise: Vector { x: F64(eastward), y: F64(southward) } }
}

fn beside(aroma: Aroma, cell: Int, offset: Int) -> Int {
  aroma.at(if aroma.floor.is_open(cell + offset) { cell + offset } else { cell })
}

// The scent under someone at `position`, and to their west, east, north and south, with nothing to
// say where that is. A solid cell's is none.
pub spec fn underfoot(aroma: Aroma, position: Vector) -> [Int?] {
  cell = cell_at(position)
  [
    scent_in(aroma, cell),
    scent_in(aroma, cell - 1),
    scent_in(aroma, cell + 1),
    scent_in(aroma, cell - columns),
    scent_in(aroma, cell + columns),
  ]
}

spec fn scent_in(aroma: Aroma, cell: Int) -> Int? {
  if 0 <= cell < cell_count and aroma.floor.is_open(cell) { aroma.at(cell) } else { none }
}

// How much more there is in the next cell than in the one before. A wall counts as this cell does.
spec fn rise_across(aroma: Aroma, cell: Cell, stride: Int) -> Int {
  here = aroma.at(cell)
  (scent_in(aroma, cell + stride) else here) - (scent_in(aroma, cell - stride) else here)
}
