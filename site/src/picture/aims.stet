// Where each cook is aiming, and the fan that they do it with.
import browser
import ../rules/end { End }
import ../rules/fan { Sweep, reach }
import ../rules/floor { columns, rows }
import ../rules/game { Game }
import ../rules/vector { Vector }
import ./colors { color_of, ink }
import ./pen { Pen }
import ./pitch { Pitch }

// An arrow as long as the sweep would reach in the open. Its dots are dim beyond the first thing in
// its way, and have a dark track so that they show over the cook's own aroma.
pub fn draw_aim(pen: Pen, game: Game, end: End, pitch: Pitch, seconds: F64) {
  (pot, sweep, color) = (game.air.pot(end), pitch.sweep, color_of(pitch.holder))
  length = length_in_view(pot, sweep)
  clear = game.floor.clearance(pot, sweep.angle, length)
  pen.at(pot, sweep.angle, () => {
    pen.trace([(4.8, 0.0), (length - 2.0, 0.0)])
    pen.faded(0.6, () => pen.stroke(1.05, ink))
    var distance = 4.8 + (seconds * 2.0).floor_mod(1.4)
    while distance < length - 1.8 {
      pen.faded(if distance < clear { 1.0 } else { 0.4 }, () => pen.disc(distance, 0.0, 0.3, color))
      distance += 1.4
    }

    pen.trace([(length, 0.0), (length - 2.6, 1.5), (length - 2.0, 0.0), (length - 2.6, -1.5)])
    pen.context.close_path()
    pen.stroke(0.5, ink)
    pen.fill(color)
  })
}

// An arrow that would run off the canvas is cut short, so that its head still shows.
fn length_in_view(pot: Vector, sweep: Sweep) -> F64 {
  var length = reach(sweep.power)
  while length > 0.0 {
    tip = pot + Vector.at_angle(sweep.angle) * length
    if 0.0 < tip.x < F64(columns) and 0.0 < tip.y < F64(rows) { break }
    length -= 0.5
  }

  length
}

// A woven fan, held at the side of the pot that it blows toward. It flaps while the turn plays out.
pub fn draw_fan(pen: Pen, game: Game, end: End, pitch: Pitch, seconds: F64) {
  sweep = pitch.sweep
  flap = if game.phase is :fanning(_) {
    (seconds * (8.0 + F64(sweep.power) / 7.0)).sin()
  } else {
    0.0
  }

  grip = game.air.pot(end) + Vector.at_angle(sweep.angle) * 1.7
  pen.at(grip, sweep.angle + 0.4 * flap, () => {
    for rib in 0..7 {
      pen.trace([(0.0, 0.0)])
      pen.context.arc(0, 0, 2.5, -0.84 + 0.24 * F64(rib), -0.6 + 0.24 * F64(rib))
      pen.context.close_path()
      pen.stroke(0.14, ink)
      pen.fill(if rib % 2 == 0 { "#f0d9a0" } else { color_of(pitch.holder) })
    }

    pen.disc(0.0, 0.0, 0.3, ink)
  })
}
