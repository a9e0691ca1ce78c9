// A count of plates for each player. A `Game` counts by end, and a `Lineup` says whose end it is.
import ./arrivals { crowd_size }
import ./end { End }
import ./game { Game }
import ./player { Lineup, Player }

pub data Score { orange: Int, blue: Int }

pub fn Score.of(self, player: Player) -> Int {
  match player {
    :orange => @orange
    :blue => @blue
  }
}

// How many plates Orange is ahead by.
pub fn Score.lead(self) -> Int { @orange - @blue }

// Whoever has sold more, or none if they're level. At closing, that's the winner.
pub fn Score.leader(self) -> Player? {
  claim (result == :orange) == (@orange > @blue)
  claim (result == :blue) == (@blue > @orange)

  if @lead() > 0 { :orange } else if @lead() < 0 { :blue } else { none }
}

// How many of one day's crowd bought nothing.
pub fn Score.hungry(self) -> Int { crowd_size - @orange - @blue }

// The day's sales so far.
pub fn sales_in(game: Game, lineup: Lineup) -> Score {
  spec near = game.crowd.plates_sold(:near)
  spec far = game.crowd.plates_sold(:far)
  claim (result.orange, result.blue) == (if lineup == :usual { (near, far) } else { (far, near) })

  by_player(lineup, end => game.crowd.plates_sold(end))
}

// Turns count from 0.
pub fn sales_on_turn(game: Game, lineup: Lineup, turn: Int) -> Score {
  by_player(lineup, end => game.plates_sold_on_turn(end, turn))
}

pub fn last_orders_in(game: Game, lineup: Lineup) -> Score {
  by_player(lineup, end => game.crowd.last_orders(end))
}

fn by_player(lineup: Lineup, plates_at: fn(End) -> Int) -> Score {
  Score { orange: plates_at(lineup.end_of(:orange)), blue: plates_at(lineup.end_of(:blue)) }
}
