// The air in the market: one wind, which both fans stir, and the two aromas that it carries.
import ./aroma { Aroma }
import ./cook { Both, Cook }
import ./fan { Sweep }
import ./floor { Floor, cell_at, cell_center }
import ./vector { Vector }
import ./wind { Wind }

const pot_strength = 3_000_000

// A Scotch bonnet makes the pot smell this many times as strong, for one sweep.
pub const pepper_boost = 5

pub type Air { pub readonly wind: Wind, pub readonly aromas: Both<Aroma> }

pub fn Air.new(floor: Floor, pots: Both<Vector>) -> Air {
  player = Aroma(floor, cell_at(pots.player))
  rival = Aroma(floor, cell_at(pots.rival))
  Air { wind: Wind(floor), aromas: Both { player, rival } }
}

pub fn Air.pot(self, cook: Cook) -> Vector { cell_center(@aromas.of(cook).pot) }

pub fn Air.fan(edit self, cook: Cook, sweep: Sweep) {
  sweep.blow(edit @wind, @pot(cook))
  if sweep.has_pepper { @aromas.of(cook).simmer(pepper_boost * pot_strength) }
}

pub fn Air.advance(edit self) {
  @wind.advance()
  for cook in Cook.all {
    edit aroma = @aromas.of(cook)
    aroma.drift(:eastward, @wind.eastward)
    aroma.drift(:southward, @wind.southward)
    aroma.fade()
    aroma.simmer(pot_strength)
  }
}
