// The parts of a market that never move, seen from above.
import browser
import math { tau }
import random { Rng }
import ../rules/floor { columns, rows, tile_center, tiles_across, tiles_down }
import ../rules/market { Market }
import ../rules/vector { Vector }
import ./pen { Pen }

const kente: List<Text> = ["#e9b424", "#1f8a4c", "#c8342b", "#2456a6"]

// The ground is dark and plain, so that the aromas stand out against it.
pub fn draw_ground(pen: Pen, market: Market) {
  var rng = random.new(Int(market))
  pen.box(0.0, 0.0, F64(columns), F64(rows), "#4a2f33")
  for _ in 0..70 {
    tint = if rng.chance(0.5) { "120 72 58" } else { "34 22 44" }
    pen.glow(anywhere(edit rng), 5.0 + 9.0 * rng.float(), tint, 0.22)
  }

  for _ in 0..900 {
    (pebble, size) = (anywhere(edit rng), 0.05 + 0.13 * rng.float())
    pen.oval(
      pebble.x,
      pebble.y,
      size * 1.4,
      size,
      if rng.chance(0.5) { "#ffd9b014" } else { "#0002" },
    )
  }

  for place in market.places_of(:stall) { pen.glow(place, 7.0, "255 200 150", 0.09) }
  for place in market.places_of(:gate) { pen.glow(place, 8.0, "255 225 190", 0.3) }
}

fn anywhere(edit rng: Rng) -> Vector {
  Vector { x: F64(columns) * rng.float(), y: F64(rows) * rng.float() }
}

// Everything that's solid. Each thing covers its whole tile, so it's plain what stops the air.
pub fn draw_obstacles(pen: Pen, market: Market) {
  var rng = random.new(Int(market))
  draw_shadows(pen, market)
  for row in 0..tiles_down {
    for column in 0..tiles_across {
      pen.at(tile_center(column, row), 0.0, () => {
        match market.tile(column, row) {
          :ground | :pot(_) => return
          :wall => pen.at(Vector {}, wall_angle(market, column, row), () => draw_wall(pen))
          :gate => draw_gate(pen)
          :stall => draw_stall(pen, (column + row) % 2 == 0, edit rng)
          :tree => draw_palm(pen)
          :kitchen => draw_counter(pen)
        }
      })
    }
  }
}

fn draw_shadows(pen: Pen, market: Market) {
  pen.context.begin_path()
  for row in 0..tiles_down {
    for column in 0..tiles_across {
      center = tile_center(column, row)
      if not market.tile(column, row).is_open() {
        pen.context.rect(center.x - 1.5, center.y - 1.5, 3, 3)
      }
    }
  }

  pen.context.save()
  pen.context.shadow_color = "#0c0414"
  pen.context.shadow_blur = 1.3 * pen.camera.pixels_per_cell()
  pen.context.shadow_offset_y = 0.3 * pen.camera.pixels_per_cell()
  pen.fill("#2a1620")
  pen.context.restore()
}

// A wall's pattern runs from north to south unless there's more wall to its east or west.
fn wall_angle(market: Market, column: Int, row: Int) -> F64 {
  joins_on = [column - 1, column + 1].any(
    next => 0 <= next < tiles_across and market.tile(next, row) == :wall
  )
  if joins_on { 0.0 } else { tau / 4.0 }
}

// A mud wall with a painted zigzag.
fn draw_wall(pen: Pen) {
  pen.box(-1.53, -1.5, 3.06, 3.0, "#8a4a32")
  pen.box(-1.53, -0.95, 3.06, 1.9, "#632f26")
  pen.trace([(-1.5, 0.5), (-0.75, -0.5), (0.0, 0.5), (0.75, -0.5), (1.5, 0.5)])
  pen.stroke(0.18, "#b97f55")
}

fn draw_gate(pen: Pen) {
  for stripe in 0..8 {
    pen.box(-1.5 + 0.375 * F64(stripe), -1.5, 0.39, 3.0, kente[stripe % 4])
  }

  for y in [-0.9, 0.6] { pen.box(-1.5, y, 3.0, 0.3, "#1a1020aa") }
}

fn draw_table(pen: Pen) {
  pen.box(-1.5, -1.5, 3.0, 3.0, "#7a5230", corner: 0.15)
  for plank in 0..4 {
    pen.box(-1.42, -1.42 + 0.72 * F64(plank), 2.84, 0.66, "#a67744")
  }
}

fn draw_stall(pen: Pen, has_parasol: Bool, edit rng: Rng) {
  draw_table(pen)
  if has_parasol {
    draw_parasol(pen, kente[rng.below(kente.size)])
    return
  }

  for (x, y) in [(-0.7, -0.7), (0.7, -0.7), (-0.7, 0.7), (0.7, 0.7)] {
    draw_basin(pen, Vector { x, y }, produce[rng.below(produce.size)])
  }
}

const produce: List<Text> = ["#e5392b", "#f39a1e", "#69b03a", "#f2d33c", "#9b4a8c"]

fn draw_basin(pen: Pen, center: Vector, color: Str) {
  pen.disc(center.x, center.y, 0.64, "#e9e2d4")
  pen.disc(center.x, center.y, 0.53, "#3d2418")
  pen.disc(center.x, center.y, 0.17, color)
  for i in 0..6 {
    fruit = center + Vector.at_angle(tau * F64(i) / 6.0) * 0.35
    pen.disc(fruit.x, fruit.y, 0.17, color)
  }
}

fn draw_parasol(pen: Pen, color: Str) {
  for panel in 0..10 {
    from = Vector.at_angle(tau * F64(panel) / 10.0) * 1.62
    to = Vector.at_angle(tau * F64(panel + 1) / 10.0) * 1.62
    pen.trace([(0.0, 0.0), (from.x, from.y), (to.x, to.y)])
    pen.fill(if panel % 2 == 0 { color } else { "#f3e4c6" })
  }

  pen.disc(0.0, 0.0, 0.18, "#3d2418")
}

fn draw_palm(pen: Pen) {
  pen.box(-1.5, -1.5, 3.0, 3.0, "#8a4a32", corner: 0.3)
  pen.box(-1.15, -1.15, 2.3, 2.3, "#2d1a18", corner: 0.2)
  for frond in 0..12 {
    pen.at(Vector {}, tau * F64(frond) * 5.0 / 12.0, () => {
      pen.oval(1.05, 0.0, 1.05, 0.3, if frond < 6 { "#2c7a3f" } else { "#55ab4a" })
    })
  }

  pen.disc(0.0, 0.0, 0.28, "#c9a23a")
}

// A cook's counter, with its stack of clean plates.
fn draw_counter(pen: Pen) {
  draw_table(pen)
  pen.disc(0.1, 0.15, 1.0, "#0004")
  pen.disc(0.0, 0.0, 0.95, "#f6efe2")
  pen.disc(0.0, 0.0, 0.6, "#ddd3c2")
}
