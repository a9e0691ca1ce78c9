// Each cook has a color, for their aroma and all else that's theirs. style.css has the same two.
import ../rules/cook { Cook }

pub table color_of(cook: Cook) -> Str {
  :player => "#ff9a2e"
  :rival  => "#3fd6e0"
}

pub const cream = "#fdf0d8"
pub const ink = "#22101f"
