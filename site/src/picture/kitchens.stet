// Each cook, with their pot, their sign and any pepper. The fans are in aims.stet.
import browser
import math { tau }
import ../rules/end { End }
import ../rules/game { Game }
import ../rules/vector { Vector }
import ./colors { color_of, cream, ink }
import ./pen { Pen }
import ./people { Outfit, draw_figure }
import ./pitch { Pitch }

pub fn draw_kitchen(pen: Pen, game: Game, end: End, pitch: Pitch, seconds: F64) {
  (pot, color) = (game.air.pot(end), color_of(pitch.holder))
  behind = Vector { x: if end == :near { -1.0 } else { 1.0 } }
  pen.glow(pot, 4.6 + 0.25 * (seconds * 9.0).sin(), "255 140 50", 0.5)
  pen.upright_at(pot, () => draw_pot(pen, color, seconds))
  if pitch.sweep.has_pepper {
    pen.upright_at(pot - Vector { y: 4.0 }, () => draw_pepper(pen, seconds))
  }

  outfit = Outfit { skin: "#9a613c", cloth: color, trim: cream, headwear: :chefs_hat }
  facing = Vector.at_angle(behind.angle() + pen.camera.rotation()) * -1.0
  pen.upright_at(pot + behind * 3.4, () => {
    pen.context.scale(1.3, 1.3)
    pen.context.translate(0, 1)
    draw_figure(pen, outfit, facing, 0.0, seconds)
  })

  sign = if pen.camera.is_turned() { behind * 9.0 } else { behind * 4.0 + Vector { y: 6.0 } }
  pen.upright_at(pot + sign, () => draw_sign(pen, pitch.name, color))
}

fn draw_pot(pen: Pen, color: Str, seconds: F64) {
  pen.box(-2.5, -0.4, 5.0, 0.8, ink, corner: 0.4)
  pen.disc(0.0, 0.0, 2.1, ink)
  pen.disc(0.0, 0.0, 1.92, color)
  pen.disc(0.0, 0.0, 1.62, "#7c1e10")
  pen.disc(0.0, 0.05, 1.5, "#dc4a18")

  // A sunflower's spiral scatters the rice, peas and onion evenly.
  for grain in 0..44 {
    place = Vector.at_angle(2.4 * F64(grain)) * (0.2 * F64(grain).sqrt())
    bubble = 0.03 * (seconds * 4.0 + F64(grain)).sin()
    tint = if grain % 9 == 4 { "#6fc045" } else if grain % 7 == 0 { "#ffe2a8" } else { "#f98a33" }
    pen.disc(place.x, place.y, 0.12 + bubble, tint)
  }

  for puff in 0..3 {
    rise = (seconds * 0.35 + F64(puff) / 3.0).floor_mod(1.0)
    center = Vector { x: 0.6 * (tau * rise + 2.0 * F64(puff)).sin(), y: -3.2 * rise }
    pen.glow(center, 1.0 + rise, "255 245 230", 1.6 * rise * (1.0 - rise))
  }
}

// A Scotch bonnet, bobbing beside the pot.
fn draw_pepper(pen: Pen, seconds: F64) {
  pen.at(Vector { y: 0.3 * (seconds * 5.0).sin() }, 0.25, () => {
    pen.glow(Vector {}, 3.4, "255 50 30", 0.7)
    for x in [-0.55, 0.55, 0.0] {
      pen.oval(x, 0.0, 0.72, 1.12 - 0.3 * x.abs(), "#6d0f0a")
      pen.oval(x, 0.0, 0.6, 1.0 - 0.3 * x.abs(), "#f0301c")
    }

    pen.oval(-0.2, -0.35, 0.13, 0.3, "#ffc9b8")
    pen.trace([(0.0, -0.95), (0.1, -1.45), (0.5, -1.7)])
    pen.stroke(0.32, "#55ab4a")
  })
}

fn draw_sign(pen: Pen, name: Str, color: Str) {
  width = 1.6 + 0.78 * F64(name.size)
  pen.box(-width / 2.0, -1.05, width, 2.1, color, corner: 0.5)
  pen.write(name, 1.35, ink)
}
