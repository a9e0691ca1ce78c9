// Each player has a color, for their aroma and all else that's theirs. style.css has the same two.
import ../rules/player { Player }

pub table color_of(player: Player) -> Str {
  :orange => "#ff9a2e"
  :blue   => "#3fd6e0"
}

pub const cream = "#fdf0d8"
pub const ink = "#22101f"
