// One market day. The world stands still between turns, and during one both cooks fan at once.
import random { Rng }
import ./air { Air, a_pepper_reaches_no_further, advanced, fanned, is_carried, seasoned }
import ./arrivals { arrived_before, crowd_size, early_shoppers, late_shopper }
import ./cook { Both, Cook }
import ./crowd { Crowd, Visitor }
import ./fan { Sweep, sweep_ticks }
import ./floor { Floor, cell_at, cell_center, cell_count }
import ./market { Market }
import ./reserves { Reserves }

pub const turns_in_a_day = 8

pub type Phase = aiming | fanning(Both<Sweep>) | closed

pub type Game {
  pub readonly market: Market,
  pub readonly seed: Int,
  pub readonly floor: Floor,
  pub readonly air: Air,
  pub readonly crowd: Crowd,
  pub readonly reserves: Both<Reserves>,
  pub readonly phase: Phase = :aiming,
  pub readonly ticks: Int = 0,
  rng: Rng,
}
  // The walls that hold the aromas are this market's own, and the ones that shoppers walk round.
  claim identical(@floor, @market.floor())
  claim identical(@air.aromas.player.floor, @floor) and identical(@air.aromas.rival.floor, @floor)
  // Each cook's aroma comes from, and their plates are sold at, their own pot in the market's plan.
  claim every cook: Cook { @air.aromas.of(cook).pot == cell_at(@market.pot(cook)) }
  claim every cook: Cook {
    identical(@air.pot(cook), cell_center(cell_at(@market.pot(cook))))
  }
  claim 0 <= @ticks <= turns_in_a_day * sweep_ticks
  claim (@phase is :closed) == (@ticks == turns_in_a_day * sweep_ticks)
  claim if @phase is :aiming { @ticks % sweep_ticks == 0 }
  claim @crowd.visitors.size == arrived_before(@ticks / sweep_ticks, @ticks % sweep_ticks)
  // There's no last order before closing. Each is a sale of the last turn, to someone who can smell
  // that cook's jollof.
  claim every visitor in @crowd.visitors {
    if visitor.plate is some(plate) and plate.is_last_order {
      @phase is :closed
        and plate.sold_at_tick / sweep_ticks == turns_in_a_day - 1
        and visitor.can_smell(plate.cook, @air.aromas)
    }
  }
  // Time passes a tick at a time. Between ticks, all that can happen is that a turn begins.
  claim every method {
    if @ticks == old @ticks {
      identical(self, Game { ..old self, phase: @phase })
    } else {
      @ticks == old @ticks + 1 and @market == old @market and @seed == old @seed
    }
  }
  // A turn's sweeps stay as they were aimed, and last until the turn is over.
  claim every method {
    is_turn_over = @ticks > old @ticks and @ticks % sweep_ticks == 0
    if is_turn_over {
      @phase is not :fanning(_)
    } else {
      old @phase is :aiming or identical(@phase, old @phase)
    }
  }
  // Nothing that's done to a game takes aroma over a stall or a wall, even one with a way round.
  claim every method { @air.has_hopped_no_wall_since(old @air) }
  // Nor does it replace a plate, or take one away.
  claim every method { @crowd.keeps_the_plates_of(old @crowd) }
  // Whatever is done to a game, its crowd either stands still or lives through one tick.
  claim every method {
    if @ticks == old @ticks {
      identical(@crowd, old @crowd)
    } else {
      @has_moved_the_crowd_of(old self)
    }
  }
  // Both cooks play by the same rules, and their air and reserves change in no other way.
  claim every method {
    if @ticks == old @ticks {
      identical(@air, old @air) and identical(@reserves, old @reserves)
    } else {
      old @phase is :fanning(sweeps)
        and @has_stirred_the_wind_of(old self, sweeps)
        and every cook: Cook { @has_played_by_the_rules(cook, sweeps.of(cook), old self) }
    }
  }

// Each fan has blown once, from its own cook's pot, as hard as that cook could manage.
spec fn Game.has_stirred_the_wind_of(self, earlier: Game, wishes: Both<Sweep>) -> Bool {
  (air, reserves) = (earlier.air, earlier.reserves)
  after_one = fanned(air.wind, reserves.player.limit(wishes.player), air.pot(:player))
  after_both = fanned(after_one, reserves.rival.limit(wishes.rival), air.pot(:rival))
  identical(@air.wind, advanced(after_both))
}

// This only uses `cook` to find what's theirs, so it can't favor either of them.
spec fn Game.has_played_by_the_rules(self, cook: Cook, wish: Sweep, earlier: Game) -> Bool {
  (aroma, reserves) = (earlier.air.aromas.of(cook), earlier.reserves.of(cook))
  is_turn_over = @ticks % sweep_ticks == 0
  is_carried(seasoned(aroma, reserves.limit(wish)), @air.wind, @air.aromas.of(cook))
    and @reserves.of(cook)
      == (if is_turn_over { reserves.after_paying_for(wish) } else { reserves })
}

// Everyone who was here, and whoever came in by a gate, has had their tick. There's nobody else.
spec fn Game.has_moved_the_crowd_of(self, earlier: Game) -> Bool {
  (before, after) = (earlier.crowd.visitors, @crowd.visitors)
  newcomer = earlier.newcomer()
  after.size == before.size + (if newcomer is none { 0 } else { 1 })
    and (every i, visitor in before {
      identical(after[i], a_tick_later(visitor, @air, @floor, earlier.ticks))
    })
    and (if newcomer is some(visitor) {
      identical(after[before.size], a_tick_later(visitor, @air, @floor, earlier.ticks))
    })
}

// All that happens to someone in a tick. On the day's last, that ends with last orders.
spec fn a_tick_later(visitor: Visitor, air: Air, floor: Floor, tick: Int) -> Visitor {
  as_usual = after_an_ordinary_tick(visitor, air, floor, tick)
  is_closing = tick == turns_in_a_day * sweep_ticks - 1
  if is_closing { as_usual.after_last_orders(air.aromas, tick) } else { as_usual }
}

// They've moved before a pot's position comes into it.
spec fn after_an_ordinary_tick(visitor: Visitor, air: Air, floor: Floor, tick: Int) -> Visitor {
  walker = visitor.walked(air.aromas, floor)
  cook = walker.shopper.craving else return walker
  pot = air.pot(cook)
  if walker.is_ready_to_buy(cook, pot) { walker.served(cook, pot, tick) } else { walker }
}

spec fn Game.newcomer(self) -> Visitor? {
  var rng = @rng
  shopper = try late_shopper(@market, @seed, @ticks / sweep_ticks, @ticks % sweep_ticks, edit rng)
  Visitor { shopper, arrived_at_tick: @ticks }
}

pub fn Game.new(market: Market, seed: Int) -> Game {
  claim result.market == market and result.ticks == 0 and result.phase is :aiming

  // Neither cook has a head start.
  claim result.reserves.player == result.reserves.rival
  claim every visitor in result.crowd.visitors { visitor.plate is none }
  claim every cook: Cook {
    every cell in 0..cell_count { result.air.aromas.of(cook).at(cell) == 0 }
  }

  var rng = random.new(seed), crowd = Crowd()
  for shopper in early_shoppers(market, edit rng) { crowd.admit(shopper, -sweep_ticks) }
  floor = market.floor()
  air = Air(floor, Both { player: market.pot(:player), rival: market.pot(:rival) })
  Game {
    market,
    seed,
    floor,
    air,
    crowd,
    reserves: Both { player: Reserves(), rival: Reserves() },
    rng,
  }
}

pub fn Game.turns_taken(self) -> Int { @ticks / sweep_ticks }

// Does nothing unless the cooks are aiming.
pub fn Game.start_turn(edit self, sweeps: Both<Sweep>) {
  claim if old @phase is :aiming {
    identical(self, Game { ..old self, phase: :fanning(sweeps) })
  } else {
    identical(self, old self)
  }

  if @phase is :aiming { @phase = :fanning(sweeps) }
}

// Plays one tick of a turn.
pub fn Game.advance(edit self) {
  claim if old @phase is :fanning(_) { @ticks == old @ticks + 1 } else { identical(self, old self) }

  :fanning(sweeps) = @phase else return
  for cook in Cook.all { @air.fan(cook, @reserves.of(cook).limit(sweeps.of(cook))) }

  // Each aroma has had its own cook's pepper, if any, and nothing from the other's fan.
  prove every cook: Cook {
    sweep = @reserves.of(cook).limit(sweeps.of(cook))
    identical(@air.aromas.of(cook), seasoned((old @air).aromas.of(cook), sweep))
  }

  spec fanned_air = @air
  @air.advance()
  proof a_pepper_reaches_no_further(old @air, fanned_air, @air)

  arrival = late_shopper(@market, @seed, @turns_taken(), @ticks % sweep_ticks, edit @rng)
  if arrival is some(shopper) { @crowd.admit(shopper, @ticks) }
  @crowd.walk(@air.aromas, @floor)
  @crowd.serve(:player, @air.pot(:player), @ticks)
  @crowd.serve(:rival, @air.pot(:rival), @ticks)

  // Those were ordinary sales, so any last order comes from the line below.
  prove every visitor in @crowd.visitors { visitor.plate?.is_last_order != true }
  is_last_tick = @ticks + 1 == turns_in_a_day * sweep_ticks
  if is_last_tick { @crowd.take_last_orders(@air.aromas, @ticks) }

  @ticks += 1
  if @ticks % sweep_ticks == 0 {
    @reserves.player.pay_for(sweeps.player)
    @reserves.rival.pay_for(sweeps.rival)
    @phase = if is_last_tick { :closed } else { :aiming }
  }

  prove @has_moved_the_crowd_of(old self)
}

// Whoever has sold more plates, or none if they're level. At closing, that's the winner.
pub fn Game.leader(self) -> Cook? {
  claim (result == :player) == (@crowd.plates_sold(:player) > @crowd.plates_sold(:rival))
  claim (result == :rival) == (@crowd.plates_sold(:rival) > @crowd.plates_sold(:player))

  if @lead() > 0 { :player } else if @lead() < 0 { :rival } else { none }
}

// How many plates the player is ahead by.
pub fn Game.lead(self) -> Int { @crowd.plates_sold(:player) - @crowd.plates_sold(:rival) }

// The scoreboard and the result measure sales against `crowd_size`, without counting who came.
pub proof fn sales_never_exceed_the_days_crowd(game: Game) {
  claim game.crowd.plates_sold(:player) + game.crowd.plates_sold(:rival) <= crowd_size
  claim if game.phase is :closed { game.crowd.visitors.size == crowd_size }
}

// Turns count from 0.
pub fn Game.plates_sold_on_turn(self, cook: Cook, turn: Int) -> Int {
  @crowd.visitors.count(visitor => {
    visitor.plate is some(plate) and plate.cook == cook and plate.sold_at_tick / sweep_ticks == turn
  })
}
