// A sale: the buyer carries off a plate, and fades from the picture to leave it to the hungry.
import ../rules/crowd { Plate }
import ../rules/fan { sweep_ticks }
import ../rules/game { Game }
import ../rules/player { Player }
import ../rules/vector { Vector }
import ./colors { color_of, cream, ink }
import ./pen { Pen }

const ticks_on_show = 110.0

// How far a sale's animation has got, from 0 to 1. The game's clock stops between turns, so the
// time since it stopped finishes off the last turn's sales.
pub fn sale_progress(plate: Plate, game: Game, seconds_paused: F64) -> F64 {
  is_from_this_turn = plate.sold_at_tick / sweep_ticks == game.turns_taken()
  if game.phase is :fanning(_) and not is_from_this_turn { return 1.0 }
  min(F64(game.ticks - plate.sold_at_tick) / ticks_on_show + 0.7 * seconds_paused, 1.0)
}

// Goes over a figure that's standing on the origin, `headroom` cells below the top of the canvas.
// A last order can be placed right by the top wall, so its "+1" stops at the edge.
pub fn draw_plate(pen: Pen, seller: Player, progress: F64, headroom: F64) {
  pen.oval(0.0, -0.6, 1.05, 0.42, cream)
  pen.oval(0.0, -0.76, 0.7, 0.38, "#e2541c")
  pen.disc(0.2, -0.86, 0.12, "#6fc045")
  pen.at(Vector { y: max(-3.6 - 3.5 * progress, 1.2 - headroom) }, 0.0, () => {
    pen.disc(0.0, 0.0, 1.2, ink)
    pen.disc(0.0, 0.0, 1.05, color_of(seller))
    pen.write("+1", 1.25, ink)
  })
}
