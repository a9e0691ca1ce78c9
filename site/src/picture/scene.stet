// Puts the whole picture together.
import browser
import ../rules/end { Both, End }
import ../rules/fan { sweep_ticks }
import ../rules/floor { columns, rows }
import ../rules/game { Game, turns_in_a_day }
import ../rules/market { Market }
import ../rules/player { Lineup }
import ./aims { draw_aim, draw_fan }
import ./camera { Camera }
import ./clouds { draw_clouds }
import ./colors { color_of }
import ./kitchens { draw_kitchen }
import ./pen { Pen, pen_for }
import ./people { draw_crowd }
import ./pitch { Pitch }
import ./scenery { draw_ground, draw_obstacles }

// A canvas that's set up for one market at one size, with what never moves painted in advance.
pub type Scene { pen: Pen, market: Market, ground: Pen, obstacles: Pen }

pub fn scene_for(canvas: HTMLCanvasElement, camera: Camera, market: Market) -> Scene? {
  if min(camera.width, camera.height) < 1.0 { return none }
  pen = try pen_for(canvas, camera)
  ground = try pen_for(document.create_element("canvas"), camera)
  obstacles = try pen_for(document.create_element("canvas"), camera)
  draw_ground(ground, market)
  draw_obstacles(obstacles, market)
  Scene { pen, market, ground, obstacles }
}

// Whether it can still show this market at this size. The browser can wipe any of its canvases.
pub fn Scene.suits(self, camera: Camera, market: Market) -> Bool {
  is_intact = [@pen, @ground, @obstacles].all(pen => pen.is_intact())
  is_intact and @pen.camera == camera and @market == market
}

// `seconds` drives the decorations, and `seconds_paused` is the time since the last turn ended.
pub fn Scene.draw(self, game: Game, pitches: Both<Pitch>, seconds: F64, seconds_paused: F64) {
  players = Both { near: pitches.near.holder, far: pitches.far.holder }
  @pen.paste(@ground)
  draw_dusk(@pen, game)
  draw_clouds(@pen, game.air, players, seconds)
  @pen.paste(@obstacles)
  for end in End.all {
    draw_kitchen(@pen, game, end, pitches.of(end), seconds)
    if game.phase is not :closed { draw_fan(@pen, game, end, pitches.of(end), seconds) }
  }

  for end in End.all {
    if pitches.of(end).has_arrow { draw_aim(@pen, game, end, pitches.of(end), seconds) }
  }

  draw_crowd(@pen, game, players, seconds, seconds_paused)
}

// Night falls as closing time comes nearer.
fn draw_dusk(pen: Pen, game: Game) {
  evening_gone = F64(game.ticks) / F64(turns_in_a_day * sweep_ticks)
  pen.faded(0.6 * evening_gone, () => pen.box(0.0, 0.0, F64(columns), F64(rows), "#140c2c"))
}

// Draws a market's thumbnail, and draws it again whenever the browser has wiped it.
pub fn keep_thumbnail(canvas: HTMLCanvasElement, market: Market) {
  camera = Camera { width: F64(5 * columns), height: F64(5 * rows) }
  loop {
    if pen_for(canvas, camera) is some(pen) {
      draw_thumbnail(pen, market)
      while pen.is_intact() { _ = await Window.next_frame() }
    }

    _ = await Window.next_frame()
  }
}

// A small picture of an empty market, with a dot for each pot.
fn draw_thumbnail(pen: Pen, market: Market) {
  draw_ground(pen, market)
  draw_obstacles(pen, market)
  for end in End.all {
    pen.disc(market.pot(end).x, market.pot(end).y, 2.4, color_of(Lineup.usual.player_at(end)))
  }
}
