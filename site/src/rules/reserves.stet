// What a cook has left to fan with. Without these limits, the hardest sweep would always be best.
import ./fan { Sweep }

pub const full_energy = 150
pub const energy_per_turn = 55
pub const peppers_per_day = 2

pub type Reserves { pub readonly energy: Int, pub readonly peppers: Int }
  // However tired a cook is, they can always make a fair sweep.
  claim energy_per_turn <= @energy <= full_energy
  claim 0 <= @peppers <= peppers_per_day

pub fn Reserves.new() -> Reserves { Reserves { energy: full_energy, peppers: peppers_per_day } }

// The nearest thing to `wish` that the cook can manage.
pub fn Reserves.limit(self, wish: Sweep) -> Sweep {
  claim identical(result.angle, wish.angle)
  claim result.power == (if wish.power <= @energy { wish.power } else { @energy })
  claim result.has_pepper == (wish.has_pepper and @peppers != 0)

  Sweep { ..wish, power: min(wish.power, @energy), has_pepper: wish.has_pepper and @peppers > 0 }
}

// Pays for as much of a sweep as the cook can manage, and then lets them rest.
pub fn Reserves.pay_for(edit self, wish: Sweep) {
  claim @energy == min(max(old @energy - wish.power, 0) + energy_per_turn, full_energy)
  claim @peppers == (if wish.has_pepper { max(old @peppers - 1, 0) } else { old @peppers })

  sweep = @limit(wish)
  @energy = min(@energy - sweep.power + energy_per_turn, full_energy)
  if sweep.has_pepper { @peppers -= 1 }
}

pub spec fn Reserves.after_paying_for(self, wish: Sweep) -> Reserves {
  var after = self
  after.pay_for(wish)
  after
}
