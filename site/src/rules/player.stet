// Who a cook is. A `Cook` only says which end they have: `:player` is the near one, and `:rival` the
// far one. In a solo game Orange is the player and Blue is the rival.
import ./cook { Both }

pub table Player | title: Str {
  orange         | "Orange"
  blue           | "Blue"
}

// Who has each end in a solo game, and on a match's first day.
pub const usual_ends = Both { player: Player.orange, rival: Player.blue }
