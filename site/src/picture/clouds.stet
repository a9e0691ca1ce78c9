// The aromas, as rings that get brighter where the scent is stronger.
import browser
import ../rules/air { Air }
import ../rules/end { Both, End }
import ../rules/floor { cell_at, columns, rows }
import ../rules/player { Player }
import ../rules/shopper { faintest_scent }
import ../rules/vector { Vector }
import ./outlines { outlines }
import ./pen { Pen }

data Shades { orange: Text, blue: Text }

const ring_colors: List<Shades> = [
  Shades { orange: "#c8321a", blue: "#1560b8" },
  Shades { orange: "#e04612", blue: "#0c7cc8" },
  Shades { orange: "#f5620c", blue: "#069ad2" },
  Shades { orange: "#ff800c", blue: "#08b8d8" },
  Shades { orange: "#ffa318", blue: "#28d4dc" },
  Shades { orange: "#ffc83c", blue: "#6cf0e0" },
  Shades { orange: "#fff0a0", blue: "#b0fcec" },
  Shades { orange: "#fff6c8", blue: "#d8fff6" },
  Shades { orange: "#ffffff", blue: "#ffffff" },
]

// The outermost ring is the faintest scent that a shopper notices, and each is twice the last. The
// cooks take turns at each ring, so where the aromas mix, the stronger one ends up on top.
pub fn draw_clouds(pen: Pen, air: Air, players: Both<Player>, seconds: F64) {
  for ring, colors in ring_colors {
    for end in End.all {
      pen.context.begin_path()
      for points in outlines(air.aromas.of(end), faintest_scent << ring) { add_loop(pen, points) }
      color = if players.of(end) == :orange { colors.orange } else { colors.blue }
      pen.faded(0.3, () => pen.fill(color))
    }
  }

  for number in 0..wisp_count { draw_wisp(pen, air, F64(number), seconds) }
}

// Curving from midpoint to midpoint rounds off the grid's corners.
fn add_loop(pen: Pen, points: [Vector]) {
  start = (points[points.size - 1] + points[0]) / 2.0
  pen.context.move_to(start.x, start.y)
  for i, point in points {
    end = (point + points[(i + 1) % points.size]) / 2.0
    pen.context.quadratic_curve_to(point.x, point.y, end.x, end.y)
  }
}

const wisp_count = 420

// A wisp slides along the wind for a moment, and then starts again somewhere else. It goes on doing
// so between turns, which shows the player how the air is still moving.
fn draw_wisp(pen: Pen, air: Air, number: F64, seconds: F64) {
  time = seconds * 0.9 + number * 0.618
  age = time.floor_mod(1.0)
  path = streamline(air, scattered(number + F64(wisp_count) * time.floor()), 0.5 + 2.5 * age)
  if path.size < 6 { return }
  pen.trace(path[4..])
  pen.faded(1.9 * age * (1.0 - age), () => pen.stroke(0.13, "#fff6e0"))
}

// The R2 sequence, whose points look random but cover the market evenly.
fn scattered(n: F64) -> Vector {
  Vector {
    x: (n * 0.7548776662).floor_mod(1.0) * F64(columns),
    y: (n * 0.5698402910).floor_mod(1.0) * F64(rows),
  }
}

// Follows the wind for as long as there's a scent, and so never into a wall.
fn streamline(air: Air, start: Vector, ticks_per_step: F64) -> List<(F64, F64)> {
  var path = List<(F64, F64)>(), place = start
  while path.size < 9
      and End.all.any(end => air.aromas.of(end).at(cell_at(place)) >= faintest_scent) {
    path.push((place.x, place.y))
    place += air.wind.at(place) * ticks_per_step
  }

  path
}
