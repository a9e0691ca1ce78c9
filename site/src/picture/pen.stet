// Simple shapes on a canvas, measured in cells.
import browser
import math { tau }
import ../rules/vector { Vector }
import ./camera { Camera }

pub data Pen { context: CanvasRenderingContext2D, camera: Camera }

// Gives the canvas the camera's size, which wipes it, and returns a pen that draws the market on
// it. That's none while the browser can't draw there.
pub fn pen_for(canvas: HTMLCanvasElement, camera: Camera) -> Pen? {
  canvas.width = camera.width
  canvas.height = camera.height
  context = try canvas.get_context("2d")
  if is_lost(context) { return none }
  if camera.is_turned() { context.translate(0, camera.height) }
  context.rotate(camera.rotation())
  context.scale(camera.pixels_per_cell(), camera.pixels_per_cell())
  context.line_cap = :round
  context.line_join = :round
  Pen { context, camera }
}

// A browser that can't be asked doesn't take its canvases away.
fn is_lost(context: CanvasRenderingContext2D) -> Bool {
  context.is_context_lost() catch _ { false }
}

// Whether the canvas still has all that this pen has drawn. When the browser's graphics restart, it
// takes each canvas away, and gives it back blank and without the settings that `pen_for` made.
pub fn Pen.is_intact(self) -> Bool { not is_lost(@context) and @context.line_cap == :round }

// Draws something that lies flat in the market, with its origin at `place`.
pub fn Pen.at(self, place: Vector, angle: F64, draw: fn()) {
  @context.save()
  @context.translate(place.x, place.y)
  @context.rotate(angle)
  draw()
  @context.restore()
}

// Draws something that stays upright however the market is turned, such as a person or a label.
pub fn Pen.upright_at(self, place: Vector, draw: fn()) { @at(place, -@camera.rotation(), draw) }

pub fn Pen.faded(self, opacity: F64, draw: fn()) {
  before = @context.global_alpha
  @context.global_alpha = before * opacity.clamp(0.0, 1.0)
  draw()
  @context.global_alpha = before
}

// Copies another pen's canvas, which is the same size, onto this one.
pub fn Pen.paste(self, layer: Pen) {
  @context.save()
  @context.reset_transform()
  @context.draw_image(layer.context.canvas, 0, 0)
  @context.restore()
}

pub fn Pen.fill(self, color: Str) {
  @context.fill_style = color
  @context.fill()
}

pub fn Pen.stroke(self, width: F64, color: Str) {
  @context.line_width = width
  @context.stroke_style = color
  @context.stroke()
}

pub fn Pen.oval(self, x: F64, y: F64, x_radius: F64, y_radius: F64, color: Str) {
  @context.begin_path()
  @context.ellipse(x, y, x_radius, y_radius, 0, 0, tau)
  @fill(color)
}

pub fn Pen.disc(self, x: F64, y: F64, radius: F64, color: Str) {
  @oval(x, y, radius, radius, color)
}

pub fn Pen.box(self, x: F64, y: F64, width: F64, height: F64, color: Str, corner: F64 = 0.0) {
  @context.begin_path()
  @context.round_rect(x, y, width, height, corner)
  @fill(color)
}

// Starts a path through the points, to be filled or stroked.
pub fn Pen.trace(self, points: [(F64, F64)]) {
  @context.begin_path()
  for (x, y) in points { @context.line_to(x, y) }
}

// A pool of light that fades to nothing at its rim. `rgb` is like "255 200 120".
pub fn Pen.glow(self, center: Vector, radius: F64, rgb: Str, opacity: F64) {
  light = @context.create_radial_gradient(center.x, center.y, 0, center.x, center.y, radius)
  light.add_color_stop(0, "rgb({rgb} / {opacity})")
  light.add_color_stop(1, "rgb({rgb} / 0)")
  @context.fill_style = light
  @context.fill_rect(center.x - radius, center.y - radius, 2.0 * radius, 2.0 * radius)
}

// Writes centered on the origin. Browsers set very small fonts badly, so this shrinks a large one.
pub fn Pen.write(self, words: Str, height: F64, color: Str) {
  @context.save()
  @context.scale(height / 32.0, height / 32.0)
  @context.font = "bold 32px Arial, sans-serif"
  @context.text_align = :center
  @context.text_baseline = :middle
  @context.fill_style = color
  @context.fill_text(words, 0, 2)
  @context.restore()
}
