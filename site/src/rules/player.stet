// Who the two cooks are, and which end each has. A player keeps their color at either end.
// In a solo game the person at the screen is Orange, and the rival plays Blue.
import ./end { End }

pub table Player | title: Str {
  orange         | "Orange"
  blue           | "Blue"
}

// Who has which end. It's only swapped on a match's second day.
pub type Lineup = usual | swapped

pub table Lineup.end_of(self, player: Player) -> End {
  :usual   | :orange => :near
  :usual   | :blue   => :far
  :swapped | :orange => :far
  :swapped | :blue   => :near
}

pub fn Lineup.player_at(self, end: End) -> Player {
  claim @end_of(result) == end

  if @end_of(:orange) == end { :orange } else { :blue }
}
