// The shoppers. A figure is drawn standing on its origin, and is about three cells tall.
import browser
import random
import ../rules/crowd { Visitor }
import ../rules/end { Both }
import ../rules/game { Game }
import ../rules/player { Player }
import ../rules/vector { Vector }
import ./colors { color_of, cream, ink }
import ./pen { Pen }
import ./plates { draw_plate, sale_progress }

pub type Headwear = bare | headwrap | cap | basin | chefs_hat
pub data Outfit { skin: Str, cloth: Str, trim: Str, headwear: Headwear }

const skins = ["#8d5a3b", "#a56b43", "#74462c", "#b97d50"]
const cloths = ["#e8488a", "#f4d03f", "#58b957", "#8f6be8", "#f1ead9", "#4a7fe8", "#e2483d"]
const street_wear: List<Headwear> = [:bare, :headwrap, :headwrap, :cap, :basin]

const outfits = wardrobe(97)

fn wardrobe(size: Size) -> List<Outfit> {
  var rng = random.new(3)
  List.filled_by(size, _ => {
    cloth = rng.below(cloths.size)
    Outfit {
      skin: skins[rng.below(skins.size)],
      cloth: cloths[cloth],
      trim: cloths[(cloth + 1 + rng.below(cloths.size - 1)) % cloths.size],
      headwear: street_wear[rng.below(street_wear.size)],
    }
  })
}

// Those lower on the screen are drawn in front.
pub fn draw_crowd(pen: Pen, game: Game, players: Both<Player>, seconds: F64, seconds_paused: F64) {
  visitors = game.crowd.visitors
  numbers = List.filled_by(visitors.size, number => number)
  for number in numbers.sorted_by(i => pen.camera.on_screen(visitors[i].shopper.position).y) {
    visitor = visitors[number]
    arriving = F64(game.ticks - visitor.arrived_at_tick) / 25.0
    leaving = visitor.plate.map(plate => sale_progress(plate, game, seconds_paused)) else 0.0
    if leaving == 1.0 { continue }
    pen.faded(min(arriving, 3.0 * (1.0 - leaving)), () => {
      pen.upright_at(visitor.shopper.position, () => {
        draw_visitor(pen, visitor, outfits[number % outfits.size], players, seconds + F64(number))
        if visitor.plate is some(plate) {
          headroom = pen.camera.on_screen(visitor.shopper.position).y
          draw_plate(pen, players.of(plate.end), leaving, headroom)
        }
      })
    })
  }
}

fn draw_visitor(pen: Pen, visitor: Visitor, outfit: Outfit, players: Both<Player>, seconds: F64) {
  shopper = visitor.shopper
  facing = Vector.at_angle(shopper.heading + pen.camera.rotation())
  draw_figure(pen, outfit, facing, (shopper.distance_walked * 3.0).sin(), seconds)
  if shopper.craving is some(end) {
    draw_heart(pen, -3.55 + 0.14 * (seconds * 5.0).sin(), color_of(players.of(end)))
  }
}

// `stride` goes from -1 to 1 and back as they walk.
pub fn draw_figure(pen: Pen, outfit: Outfit, facing: Vector, stride: F64, seconds: F64) {
  pen.oval(0.0, 0.5, 0.95, 0.38, "#12061466")
  pen.oval(-0.28, 0.35 + 0.16 * stride, 0.22, 0.2, outfit.skin)
  pen.oval(0.28, 0.35 - 0.16 * stride, 0.22, 0.2, outfit.skin)

  breath = Vector { y: 0.04 * (seconds * 2.2).sin() }
  pen.at(breath, 0.06 * stride, () => {
    pen.trace([(-0.48, -1.3), (0.48, -1.3), (0.74, 0.22), (-0.74, 0.22)])
    pen.context.close_path()
    pen.stroke(0.2, ink)
    pen.fill(outfit.cloth)
    pen.trace([(-0.55, -0.1), (-0.28, -0.4), (0.0, -0.1), (0.28, -0.4), (0.55, -0.1)])
    pen.stroke(0.15, outfit.trim)
    draw_head(pen, outfit, facing)
  })
}

fn draw_head(pen: Pen, outfit: Outfit, facing: Vector) {
  pen.disc(0.0, if outfit.headwear == :bare { -1.9 } else { -1.72 }, 0.68, ink)
  pen.disc(0.0, -1.7, 0.57, outfit.skin)
  for side in [-0.19, 0.19] {
    pen.disc(side + 0.22 * facing.x, -1.68 + 0.08 * facing.y, 0.08, ink)
  }

  match outfit.headwear {
    :bare => return
    :headwrap => {
      pen.oval(0.0, -2.22, 0.7, 0.38, outfit.trim)
      pen.oval(0.42, -2.58, 0.3, 0.24, outfit.trim)
    }
    :cap => pen.box(-0.52, -2.42, 1.04, 0.48, outfit.trim, corner: 0.16)
    :basin => {
      pen.oval(0.0, -2.62, 0.62, 0.3, outfit.trim)
      pen.trace([(-0.85, -2.62), (0.85, -2.62), (0.5, -2.16), (-0.5, -2.16)])
      pen.fill("#d5d9de")
    }
    :chefs_hat => {
      pen.box(-0.5, -2.6, 1.0, 0.65, "#fff")
      for x in [-0.42, 0.0, 0.42] { pen.disc(x, -2.82 + 0.3 * x.abs(), 0.38, "#fff") }
    }
  }
}

fn draw_heart(pen: Pen, y: F64, color: Str) {
  pen.trace([(0.0, y + 0.55)])
  pen.context.bezier_curve_to(-1.15, y - 0.25, -0.4, y - 0.95, 0.0, y - 0.3)
  pen.context.bezier_curve_to(0.4, y - 0.95, 1.15, y - 0.25, 0.0, y + 0.55)
  pen.stroke(0.46, ink)
  pen.stroke(0.22, cream)
  pen.fill(color)
}
