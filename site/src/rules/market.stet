// The markets that can be played, and what stands where in each.
import ./end { End }
import ./floor { Floor, tile_center, tiles_across, tiles_down }
import ./plans
import ./vector { Vector }

pub table Market | title: Str | city: Str | rival: Str    | plan: Str {
  makola         | "Makola"   | "Accra"   | "Auntie Efua" | plans.makola
  balogun        | "Balogun"  | "Lagos"   | "Chef Tunde"  | plans.balogun
  albert         | "Albert"   | "Banjul"  | "Uncle Lamin" | plans.albert
  sandaga        | "Sandaga"  | "Dakar"   | "Tata Coumba" | plans.sandaga
}

pub type Tile = ground | pot(End) | wall | gate | stall | tree | kitchen

table tile_of(character: u8) -> Tile {
  '.'  => :ground
  'N'  => :pot(:near)
  'F'  => :pot(:far)
  'G'  => :gate
  's'  => :stall
  'T'  => :tree
  'k'  => :kitchen
  else => :wall
}

// A gate has a curtain, which lets shoppers in but no air out.
pub fn Tile.is_open(self) -> Bool { self is :ground | :pot(_) }

// Beyond the plan, everything is wall.
pub fn Market.tile(self, column: Int, row: Int) -> Tile {
  if not (0 <= column < tiles_across and 0 <= row < tiles_down) { return :wall }
  line_size = tiles_across + 1
  tile_of(@plan[row * line_size + column])
}

pub fn Market.floor(self) -> Floor { Floor((column, row) => @tile(column, row).is_open()) }

// The center of each tile of this kind, from north to south.
pub fn Market.places_of(self, tile: Tile) -> List<Vector> {
  var places = List<Vector>()
  for row in 0..tiles_down {
    for column in 0..tiles_across {
      if @tile(column, row) == tile { places.push(tile_center(column, row)) }
    }
  }

  places
}

pub fn Market.pot(self, end: End) -> Vector { @places_of(:pot(end))[0] }
