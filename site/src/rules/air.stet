// The air in the market: one wind, which both fans stir, and the two aromas that it carries.
import ./aroma { Aroma }
import ./end { Both, End }
import ./fan { Sweep }
import ./floor { Cell, Floor, cell_at, cell_center, cell_count, columns }
import ./vector { Vector }
import ./wind { Wind }

const pot_strength = 3_000_000

// A Scotch bonnet makes the pot smell this many times as strong, for one sweep.
pub const pepper_boost = 5

pub type Air { pub readonly wind: Wind, pub readonly aromas: Both<Aroma> }

pub fn Air.new(floor: Floor, pots: Both<Vector>) -> Air {
  near = Aroma(floor, cell_at(pots.near))
  far = Aroma(floor, cell_at(pots.far))
  Air { wind: Wind(floor), aromas: Both { near, far } }
}

pub fn Air.pot(self, end: End) -> Vector { cell_center(@aromas.of(end).pot) }

pub fn Air.fan(edit self, end: End, sweep: Sweep) {
  claim identical(@wind, fanned(old @wind, sweep, @pot(end)))
  claim identical(@aromas.of(end), seasoned((old @aromas).of(end), sweep))
  claim identical(@aromas.of(end.opposite()), (old @aromas).of(end.opposite()))

  sweep.blow(edit @wind, @pot(end))
  if sweep.has_pepper { @aromas.of(end).simmer(pepper_boost * pot_strength) }
}

pub fn Air.advance(edit self) {
  claim identical(@wind, advanced(old @wind))
  claim every end: End { is_carried((old @aromas).of(end), @wind, @aromas.of(end)) }
  claim @has_hopped_no_wall_since(old self)

  @wind.advance()
  for done, end in End.all {
    invariant every other: End {
      (was, now) = ((old @aromas).of(other), @aromas.of(other))
      if Int(other) < done {
        is_carried(was, @wind, now) and hops_no_wall(was, now)
      } else {
        identical(now, was)
      }
    }

    edit aroma = @aromas.of(end)
    spec before = aroma
    aroma.drift(:eastward, @wind.eastward)
    prove every cell in 0..cell_count { aroma.at(cell) <= along_the_row(before, cell) }
    aroma.drift(:southward, @wind.southward)
    prove every cell in 0..cell_count { aroma.at(cell) <= within_a_tick(before, cell) }
    aroma.fade()
    aroma.simmer(pot_strength)

    // The bound leaves room for what the pot adds.
    prove every cell in 0..cell_count {
      before.topped_up(cell, pot_strength) <= within_a_tick(before, cell)
    }

    prove every cell in 0..cell_count { aroma.at(cell) <= within_a_tick(before, cell) }
    prove is_carried(before, @wind, aroma)
  }
}

// The wind is fanned and advanced, and an aroma is seasoned and carried. That's all that's done to
// the air, and none of the four is told whose fan or aroma it has.
pub spec fn fanned(wind: Wind, sweep: Sweep, pot: Vector) -> Wind {
  var after = wind
  sweep.blow(edit after, pot)
  after
}

pub spec fn advanced(wind: Wind) -> Wind {
  var after = wind
  after.advance()
  after
}

pub spec fn seasoned(aroma: Aroma, sweep: Sweep) -> Aroma {
  var after = aroma
  if sweep.has_pepper { after.simmer(pepper_boost * pot_strength) }
  after
}

pub spec fn is_carried(before: Aroma, wind: Wind, after: Aroma) -> Bool {
  opaque

  identical(carried(before, wind), some(after))
}

// Only claims call this. As a spec function, it would need a proof that drifting never overflows.
fn carried(aroma: Aroma, wind: Wind) -> Aroma? {
  var after = aroma
  after.drift(:eastward, wind.eastward)
  after.drift(:southward, wind.southward)
  after.fade()
  after.simmer(pot_strength)
  after
}

// No cell has more aroma than could have got there in one tick without touching a wall.
pub spec fn Air.has_hopped_no_wall_since(self, earlier: Air) -> Bool {
  opaque

  every end: End { hops_no_wall(earlier.aromas.of(end), @aromas.of(end)) }
}

spec fn hops_no_wall(before: Aroma, after: Aroma) -> Bool {
  opaque

  every cell in 0..cell_count { after.at(cell) <= within_a_tick(before, cell) }
}

// A speck can go one cell along a row, and then one along a column. The cell where it turns has to
// be open too, so it can't even slip between two stalls that meet at a corner.
spec fn within_a_tick(aroma: Aroma, cell: Cell) -> Int {
  if not aroma.floor.is_open(cell) { return 0 }
  along_the_row(aroma, cell - columns)
    + along_the_row(aroma, cell)
    + along_the_row(aroma, cell + columns)
}

spec fn along_the_row(aroma: Aroma, cell: Cell) -> Int {
  if not aroma.floor.is_open(cell) { return 0 }
  most = pepper_boost * pot_strength
  aroma.topped_up(cell - 1, most) + aroma.topped_up(cell, most) + aroma.topped_up(cell + 1, most)
}

// `within_a_tick` already allows for a pepper, so it doesn't matter that fanning adds one first.
pub proof fn a_pepper_reaches_no_further(plain: Air, peppered: Air, later: Air) {
  require has_at_most_a_pepper_more(peppered.aromas.near, plain.aromas.near)
  require has_at_most_a_pepper_more(peppered.aromas.far, plain.aromas.far)
  require later.has_hopped_no_wall_since(peppered)
  claim later.has_hopped_no_wall_since(plain)

  reaches_no_further(peppered.aromas.near, plain.aromas.near)
  reaches_no_further(peppered.aromas.far, plain.aromas.far)
}

proof fn reaches_no_further(aroma: Aroma, plain: Aroma) {
  require has_at_most_a_pepper_more(aroma, plain)
  claim every cell in 0..cell_count { within_a_tick(aroma, cell) <= within_a_tick(plain, cell) }

  prove every cell in 0..cell_count { along_the_row(aroma, cell) <= along_the_row(plain, cell) }
}

spec fn has_at_most_a_pepper_more(aroma: Aroma, plain: Aroma) -> Bool {
  identical(aroma.floor, plain.floor) and aroma.pot == plain.pot and every cell in 0..cell_count {
    aroma.at(cell) <= plain.topped_up(cell, pepper_boost * pot_strength)
  }
}
