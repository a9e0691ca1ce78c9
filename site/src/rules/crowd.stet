// Everyone who has come to the market, and what they've bought.
import ./aroma { Aroma }
import ./end { Both, End }
import ./floor { Floor, cell_at }
import ./shopper { Shopper, decided, faintest_scent, is_tempting, stepped }
import ./vector { Vector }

// Until last orders, a cook can only hand a plate to someone within this many cells of the pot.
pub const serving_reach = 4.0

pub data Plate { end: End, sold_at_tick: Int, is_last_order: Bool = false }

// There's room here for just one plate, and a sale is recorded nowhere else.
pub data Visitor { shopper: Shopper, arrived_at_tick: Int, plate: Plate? = none }

pub fn Visitor.bought_from(self, end: End) -> Bool { @plate?.end == end }

pub fn Visitor.ordered_last_from(self, end: End) -> Bool {
  @plate is some(plate) and plate.end == end and plate.is_last_order
}

// Their own decision, if they're hungry, and then one step. Only the decision is given the air.
pub spec fn Visitor.walked(self, aromas: Both<Aroma>, floor: Floor) -> Visitor {
  setting_off = if @plate is none { decided(@shopper, aromas) } else { @shopper }
  Visitor { ..self, shopper: stepped(setting_off, floor) }
}

// They're hungry, they're on this cook's scent, and they've come within reach of the pot.
pub spec fn Visitor.is_ready_to_buy(self, end: End, pot: Vector) -> Bool {
  @plate is none and @shopper.craving == end and pot.distance_to(@shopper.position) <= serving_reach
}

// Someone who has just bought a plate at the pot stops following the scent, and turns away.
pub spec fn Visitor.served(self, end: End, pot: Vector, tick: Int) -> Visitor {
  shopper = Shopper { ..@shopper, craving: none, heading: (@shopper.position - pot).angle() }
  Visitor { ..self, shopper, plate: Plate { end, sold_at_tick: tick } }
}

// Whether this cook's aroma is strong enough to notice, just where they stand.
pub spec fn Visitor.can_smell(self, end: End, aromas: Both<Aroma>) -> Bool {
  aromas.of(end).at(cell_at(@shopper.position)) >= faintest_scent
}

// All that last orders do to someone. Only the one cell that they stand in comes into it.
pub spec fn Visitor.after_last_orders(self, aromas: Both<Aroma>, tick: Int) -> Visitor {
  if @plate is not none { return self }
  cell = cell_at(@shopper.position)
  plate: Plate? = if is_tempting(aromas.near, aromas.far, cell) {
    Plate { end: :near, sold_at_tick: tick, is_last_order: true }
  } else if is_tempting(aromas.far, aromas.near, cell) {
    Plate { end: :far, sold_at_tick: tick, is_last_order: true }
  } else {
    none
  }

  Visitor { ..self, shopper: Shopper { ..@shopper, craving: none }, plate }
}

pub type Crowd { pub readonly visitors: List<Visitor> }
  // Someone who has eaten follows no scent, so the scoreboard never counts them twice.
  claim every visitor in @visitors { visitor.plate is none or visitor.shopper.craving is none }
  claim every method { @keeps_the_plates_of(old self) }

pub fn Crowd.new() -> Crowd { Crowd { visitors: [] } }

pub fn Crowd.plates_sold(self, end: End) -> Int {
  @visitors.count(visitor => visitor.bought_from(end))
}

// How many of a cook's plates were sold as last orders.
pub fn Crowd.last_orders(self, end: End) -> Int {
  @visitors.count(visitor => visitor.ordered_last_from(end))
}

// How many hungry people are on the trail of a cook's scent.
pub fn Crowd.followers(self, end: End) -> Int {
  @visitors.count(visitor => visitor.shopper.craving == end)
}

// Nobody has gone missing, and whoever had a plate still has that very one.
pub spec fn Crowd.keeps_the_plates_of(self, earlier: Crowd) -> Bool {
  @visitors.size >= earlier.visitors.size and every i in 0..earlier.visitors.size {
    earlier.visitors[i].plate is none or @visitors[i].plate == earlier.visitors[i].plate
  }
}

pub proof fn sales_never_exceed_the_crowd(crowd: Crowd) {
  claim crowd.plates_sold(:near) + crowd.plates_sold(:far) <= crowd.visitors.size
}

pub fn Crowd.admit(edit self, shopper: Shopper, tick: Int) {
  claim @visitors.size == old @visitors.size + 1
  claim every i, before in old @visitors { identical(@visitors[i], before) }
  claim identical(@visitors[@visitors.size - 1], Visitor { shopper, arrived_at_tick: tick })

  @visitors.push(Visitor { shopper, arrived_at_tick: tick })
}

// Everyone takes a step. Those who have eaten pay no more attention to the air.
pub fn Crowd.walk(edit self, aromas: Both<Aroma>, floor: Floor) {
  claim @visitors.size == old @visitors.size
  claim every i, before in old @visitors { identical(@visitors[i], before.walked(aromas, floor)) }

  for edit visitor in @visitors {
    if visitor.plate is none { visitor.shopper.decide(aromas) }
    visitor.shopper.walk(floor)
  }
}

// Sells a plate to each hungry person whom this cook's scent has led to the pot.
pub fn Crowd.serve(edit self, end: End, pot: Vector, tick: Int) {
  claim @visitors.size == old @visitors.size

  // Everyone who's ready to buy is served, and nobody else is touched.
  claim every i, before in old @visitors {
    if before.is_ready_to_buy(end, pot) {
      identical(@visitors[i], before.served(end, pot, tick))
    } else {
      identical(@visitors[i], before)
    }
  }

  // Each of those sales adds one to this cook's score, and nothing to the other's.
  claim @plates_sold(end)
    == old @plates_sold(end) + (old @visitors).count(before => before.is_ready_to_buy(end, pot))
  claim @plates_sold(end.opposite()) == old @plates_sold(end.opposite())

  for edit visitor in @visitors {
    if visitor.plate is not none or visitor.shopper.craving != end { continue }
    from_pot = visitor.shopper.position - pot
    if not (from_pot.length() <= serving_reach) { continue }
    visitor.plate = Plate { end, sold_at_tick: tick }
    visitor.shopper.craving = none
    visitor.shopper.heading = from_pot.angle()
  }
}

// Sells a plate to each hungry person whom a scent tempts, however far off its pot is. Anyone who
// lost their scent with their last step buys nothing, and is no longer on its trail.
pub fn Crowd.take_last_orders(edit self, aromas: Both<Aroma>, tick: Int) {
  claim @visitors.size == old @visitors.size
  claim every i, before in old @visitors {
    identical(@visitors[i], before.after_last_orders(aromas, tick))
  }

  // Nobody buys from a cook whom they can't smell, so someone who can smell nothing buys nothing.
  claim every i, visitor in @visitors {
    visitor.plate == (old @visitors)[i].plate
      or (visitor.plate is some(plate) and visitor.can_smell(plate.end, aromas))
  }

  // The help promises a plate to everyone who can smell a cook, and makes only this exception.
  claim every visitor in @visitors, end: End {
    if visitor.plate is none and visitor.can_smell(end, aromas) {
      aromas.near.at(cell_at(visitor.shopper.position))
        == aromas.far.at(cell_at(visitor.shopper.position))
    }
  }

  // A score only grows, and by just the number of last orders that's reported.
  claim every end: End {
    @plates_sold(end) - old @plates_sold(end) == @last_orders(end) - old @last_orders(end) >= 0
  }

  for edit visitor in @visitors {
    if visitor.plate is not none { continue }
    visitor.shopper.craving = none
    if visitor.shopper.tempted_by(aromas) is some(end) {
      visitor.plate = Plate { end, sold_at_tick: tick, is_last_order: true }
    }
  }
}
