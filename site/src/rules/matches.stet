// A match between two people: two days with the same crowd, and a change of ends in between. Each
// day is an ordinary `Game`, which is never told who has which end.
import ./arrivals { crowd_size }
import ./end { Both, End }
import ./fan { Sweep }
import ./game { Game }
import ./player { Lineup, Player }
import ./score { Score, sales_in }

pub type Match {
  // This is none until the ends have been swapped.
  pub readonly first_day: Score? = none,
  // The first player's sweep, from when they set it until the second player fans.
  pub readonly set_sweep: Sweep? = none,
}

pub fn Match.new() -> Match {
  claim result.first_day is none and result.set_sweep is none

  Match {}
}

pub fn Match.day(self) -> Int {
  if @first_day is none { 1 } else { 2 }
}

pub fn Match.lineup(self) -> Lineup {
  claim every player: Player {
    (result.end_of(player) == :near) == ((player, @day()) is (:orange, 1) | (:blue, 2))
  }

  if @first_day is none { :usual } else { :swapped }
}

fn first_to_aim(game: Game) -> End {
  spec sweep_number = game.turns_taken() + 1
  claim (result == :near) == (sweep_number % 2 == 1)

  if game.turns_taken() % 2 == 0 { :near } else { :far }
}

// The end whose turn it is. While the fans blow, that's still the one that aimed second.
pub fn Match.end_to_aim(self, game: Game) -> End {
  if @is_setting(game) { first_to_aim(game) } else { first_to_aim(game).opposite() }
}

// Whether the first player has yet to set their sweep.
pub fn Match.is_setting(self, game: Game) -> Bool { game.phase is :aiming and @set_sweep is none }

// Takes the sweep of whoever's turn it is. Does nothing unless the cooks are aiming.
pub fn Match.choose(edit self, edit game: Game, sweep: Sweep) {
  spec chooser = (old self).end_to_aim(old game)
  claim @first_day == old @first_day
  claim if old game.phase is not :aiming {
    identical(self, old self) and identical(game, old game)
  } else if old @set_sweep is some(set) {
    // Each fan blows what its own cook chose, and nothing is left set for the next sweep.
    game.phase is :fanning(sweeps)
      and identical(sweeps.of(chooser), sweep)
      and identical(sweeps.of(chooser.opposite()), set)
      and identical(game, started(old game, sweeps))
      and @set_sweep is none
  } else {
    // Nothing moves or is paid, and the turn passes.
    identical(game, old game)
      and identical(@set_sweep, some(sweep))
      and chooser == first_to_aim(game)
      and @end_to_aim(game) == chooser.opposite()
  }

  if game.phase is not :aiming { return }
  if @set_sweep.take() is some(set) {
    var sweeps = Both { near: sweep, far: sweep }
    sweeps.of(first_to_aim(game)) = set
    game.start_turn(sweeps)
  } else {
    @set_sweep = sweep
  }
}

spec fn started(game: Game, sweeps: Both<Sweep>) -> Game {
  var after = game
  after.start_turn(sweeps)
  after
}

pub fn Match.is_half_time(self, game: Game) -> Bool { game.phase is :closed and @day() == 1 }

// From the first Set until day 2 closes.
pub fn Match.is_under_way(self, game: Game) -> Bool {
  if @day() == 2 { game.phase is not :closed } else { game.ticks > 0 or not @is_setting(game) }
}

// Begins day 2. Does nothing unless it's half time.
pub fn Match.swap_ends(edit self, edit game: Game) {
  claim if (old self).is_half_time(old game) {
    identical(game, Game(old game.market, old game.seed))
      and @first_day == (old self).today(old game)
      and @set_sweep is none
      and every player: Player {
        @lineup().end_of(player) == (old self).lineup().end_of(player).opposite()
      }
  } else {
    identical(self, old self) and identical(game, old game)
  }

  if not @is_half_time(game) { return }
  self = Match { first_day: @today(game) }
  game = Game(game.market, game.seed)
}

pub fn Match.today(self, game: Game) -> Score {
  spec near = game.crowd.plates_sold(:near)
  spec far = game.crowd.plates_sold(:far)
  claim (result.orange, result.blue) == (if @day() == 1 { (near, far) } else { (far, near) })
  claim result.hungry() == crowd_size - near - far >= 0

  sales_in(game, @lineup())
}

// Both days' sales so far.
pub fn Match.totals(self, game: Game) -> Score {
  claim result.orange == (@first_day?.orange else 0) + @today(game).orange
  claim result.blue == (@first_day?.blue else 0) + @today(game).blue

  today = @today(game)
  first = @first_day else return today
  Score { orange: first.orange + today.orange, blue: first.blue + today.blue }
}
