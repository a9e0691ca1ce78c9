// Who a cook is, whichever end they have. In a solo game, Orange is the player and Blue the rival.
import ./end { Both }

pub table Player | title: Str {
  orange         | "Orange"
  blue           | "Blue"
}

// Who has each end in a solo game, and on a match's first day.
pub const usual_ends = Both { near: Player.orange, far: Player.blue }
