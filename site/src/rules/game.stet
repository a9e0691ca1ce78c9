// One market day. The world stands still between turns, and during one both cooks fan at once.
import random { Rng }
import ./air { Air, a_pepper_reaches_no_further, advanced, fanned, is_carried, seasoned }
import ./arrivals { arrived_before, crowd_size, early_shoppers, late_shopper }
import ./crowd { Crowd, Visitor }
import ./end { Both, End }
import ./fan { Sweep, sweep_ticks }
import ./floor { Floor, cell_at, cell_center, cell_count }
import ./market { Market }
import ./reserves { Reserves }

pub const turns_in_a_day = 8

pub type Phase = aiming | fanning(Both<Sweep>) | closed

pub type Game {
  pub readonly market: Market,
  pub readonly seed: Int,
  pub readonly floor: Floor,
  pub readonly air: Air,
  pub readonly crowd: Crowd,
  pub readonly reserves: Both<Reserves>,
  pub readonly phase: Phase = :aiming,
  pub readonly ticks: Int = 0,
  rng: Rng,
}
  // The walls that hold the aromas are this market's own, and the ones that shoppers walk round.
  claim identical(@floor, @market.floor())
  claim identical(@air.aromas.near.floor, @floor) and identical(@air.aromas.far.floor, @floor)
  // Each cook's aroma comes from, and their ordinary sales are made at, their own pot in the plan.
  claim every end: End { @air.aromas.of(end).pot == cell_at(@market.pot(end)) }
  claim every end: End {
    identical(@air.pot(end), cell_center(cell_at(@market.pot(end))))
  }
  claim 0 <= @ticks <= turns_in_a_day * sweep_ticks
  claim (@phase is :closed) == (@ticks == turns_in_a_day * sweep_ticks)
  claim if @phase is :aiming { @ticks % sweep_ticks == 0 }
  claim @crowd.visitors.size == arrived_before(@ticks / sweep_ticks, @ticks % sweep_ticks)
  // There's no last order before closing. Each is a sale of the last turn, to someone who can smell
  // that cook's jollof.
  claim every visitor in @crowd.visitors {
    if visitor.plate is some(plate) and plate.is_last_order {
      @phase is :closed
        and plate.sold_at_tick / sweep_ticks == turns_in_a_day - 1
        and visitor.can_smell(plate.end, @air.aromas)
    }
  }
  // Time passes a tick at a time. Between ticks, all that can happen is that a turn begins.
  claim every method {
    if @ticks == old @ticks {
      identical(self, Game { ..old self, phase: @phase })
    } else {
      @ticks == old @ticks + 1 and @market == old @market and @seed == old @seed
    }
  }
  // A turn's sweeps stay as they were aimed, and last until the turn is over.
  claim every method {
    is_turn_over = @ticks > old @ticks and @ticks % sweep_ticks == 0
    if is_turn_over {
      @phase is not :fanning(_)
    } else {
      old @phase is :aiming or identical(@phase, old @phase)
    }
  }
  // Nothing that's done to a game takes aroma over a stall or a wall, even one with a way round.
  claim every method { @air.has_hopped_no_wall_since(old @air) }
  // Nor does it replace a plate, or take one away.
  claim every method { @crowd.keeps_the_plates_of(old @crowd) }
  // Whatever is done to a game, its crowd either stands still or lives through one tick.
  claim every method {
    if @ticks == old @ticks {
      identical(@crowd, old @crowd)
    } else {
      @has_moved_the_crowd_of(old self)
    }
  }
  // Both cooks play by the same rules, and their air and reserves change in no other way.
  claim every method {
    if @ticks == old @ticks {
      identical(@air, old @air) and identical(@reserves, old @reserves)
    } else {
      old @phase is :fanning(sweeps)
        and @has_stirred_the_wind_of(old self, sweeps)
        and every end: End { @has_played_by_the_rules(end, sweeps.of(end), old self) }
    }
  }

// Each fan has blown once, from its own cook's pot, as hard as that cook could manage.
spec fn Game.has_stirred_the_wind_of(self, earlier: Game, wishes: Both<Sweep>) -> Bool {
  (air, reserves) = (earlier.air, earlier.reserves)
  after_one = fanned(air.wind, reserves.near.limit(wishes.near), air.pot(:near))
  after_both = fanned(after_one, reserves.far.limit(wishes.far), air.pot(:far))
  identical(@air.wind, advanced(after_both))
}

// This only uses `end` to find what's theirs, so it can't favor either of them.
spec fn Game.has_played_by_the_rules(self, end: End, wish: Sweep, earlier: Game) -> Bool {
  (aroma, reserves) = (earlier.air.aromas.of(end), earlier.reserves.of(end))
  is_turn_over = @ticks % sweep_ticks == 0
  is_carried(seasoned(aroma, reserves.limit(wish)), @air.wind, @air.aromas.of(end))
    and @reserves.of(end) == (if is_turn_over { reserves.after_paying_for(wish) } else { reserves })
}

// Everyone who was here, and whoever came in by a gate, has had their tick. There's nobody else.
spec fn Game.has_moved_the_crowd_of(self, earlier: Game) -> Bool {
  (before, after) = (earlier.crowd.visitors, @crowd.visitors)
  newcomer = earlier.newcomer()
  after.size == before.size + (if newcomer is none { 0 } else { 1 })
    and (every i, visitor in before {
      identical(after[i], a_tick_later(visitor, @air, @floor, earlier.ticks))
    })
    and (if newcomer is some(visitor) {
      identical(after[before.size], a_tick_later(visitor, @air, @floor, earlier.ticks))
    })
}

// All that happens to someone in a tick. On the day's last, that ends with last orders.
spec fn a_tick_later(visitor: Visitor, air: Air, floor: Floor, tick: Int) -> Visitor {
  as_usual = after_an_ordinary_tick(visitor, air, floor, tick)
  is_closing = tick == turns_in_a_day * sweep_ticks - 1
  if is_closing { as_usual.after_last_orders(air.aromas, tick) } else { as_usual }
}

// They've moved before a pot's position comes into it.
spec fn after_an_ordinary_tick(visitor: Visitor, air: Air, floor: Floor, tick: Int) -> Visitor {
  walker = visitor.walked(air.aromas, floor)
  end = walker.shopper.craving else return walker
  pot = air.pot(end)
  if walker.is_ready_to_buy(end, pot) { walker.served(end, pot, tick) } else { walker }
}

spec fn Game.newcomer(self) -> Visitor? {
  var rng = @rng
  shopper = try late_shopper(@market, @seed, @ticks / sweep_ticks, @ticks % sweep_ticks, edit rng)
  Visitor { shopper, arrived_at_tick: @ticks }
}

pub fn Game.new(market: Market, seed: Int) -> Game {
  claim result.market == market and result.ticks == 0 and result.phase is :aiming

  // Neither cook has a head start.
  claim result.reserves.near == result.reserves.far
  claim every visitor in result.crowd.visitors { visitor.plate is none }
  claim every end: End {
    every cell in 0..cell_count { result.air.aromas.of(end).at(cell) == 0 }
  }

  var rng = random.new(seed), crowd = Crowd()
  for shopper in early_shoppers(market, edit rng) { crowd.admit(shopper, -sweep_ticks) }
  floor = market.floor()
  air = Air(floor, Both { near: market.pot(:near), far: market.pot(:far) })
  Game {
    market,
    seed,
    floor,
    air,
    crowd,
    reserves: Both { near: Reserves(), far: Reserves() },
    rng,
  }
}

pub fn Game.turns_taken(self) -> Int { @ticks / sweep_ticks }

// Does nothing unless the cooks are aiming.
pub fn Game.start_turn(edit self, sweeps: Both<Sweep>) {
  claim if old @phase is :aiming {
    identical(self, Game { ..old self, phase: :fanning(sweeps) })
  } else {
    identical(self, old self)
  }

  if @phase is :aiming { @phase = :fanning(sweeps) }
}

// Plays one tick of a turn.
pub fn Game.advance(edit self) {
  claim if old @phase is :fanning(_) { @ticks == old @ticks + 1 } else { identical(self, old self) }

  :fanning(sweeps) = @phase else return
  for end in End.all { @air.fan(end, @reserves.of(end).limit(sweeps.of(end))) }

  // Each aroma has had its own cook's pepper, if any, and nothing from the other's fan.
  prove every end: End {
    sweep = @reserves.of(end).limit(sweeps.of(end))
    identical(@air.aromas.of(end), seasoned((old @air).aromas.of(end), sweep))
  }

  spec fanned_air = @air
  @air.advance()
  proof a_pepper_reaches_no_further(old @air, fanned_air, @air)

  arrival = late_shopper(@market, @seed, @turns_taken(), @ticks % sweep_ticks, edit @rng)
  if arrival is some(shopper) { @crowd.admit(shopper, @ticks) }
  @crowd.walk(@air.aromas, @floor)
  @crowd.serve(:near, @air.pot(:near), @ticks)
  @crowd.serve(:far, @air.pot(:far), @ticks)

  // Those were ordinary sales, so any last order comes from the line below.
  prove every visitor in @crowd.visitors { visitor.plate?.is_last_order != true }
  is_last_tick = @ticks + 1 == turns_in_a_day * sweep_ticks
  if is_last_tick { @crowd.take_last_orders(@air.aromas, @ticks) }

  @ticks += 1
  if @ticks % sweep_ticks == 0 {
    @reserves.near.pay_for(sweeps.near)
    @reserves.far.pay_for(sweeps.far)
    @phase = if is_last_tick { :closed } else { :aiming }
  }

  prove @has_moved_the_crowd_of(old self)
}

// The scoreboard and the result measure sales against `crowd_size`, without counting who came.
pub proof fn sales_never_exceed_the_days_crowd(game: Game) {
  claim game.crowd.plates_sold(:near) + game.crowd.plates_sold(:far) <= crowd_size
  claim if game.phase is :closed { game.crowd.visitors.size == crowd_size }
}

// Turns count from 0.
pub fn Game.plates_sold_on_turn(self, end: End, turn: Int) -> Int {
  @crowd.visitors.count(visitor => {
    visitor.plate is some(plate) and plate.end == end and plate.sold_at_tick / sweep_ticks == turn
  })
}
