// The canvas that shows the market.
import browser
import ./aiming
import ./picture/camera { Camera }
import ./picture/pitch { Pitch }
import ./picture/scene { Scene, scene_for }
import ./play
import ./presses { TurnCanvas }
import ./rules/end { Both, End }
import ./rules/vector { Vector }

// A mouse aims by pointing and fans with a click. A finger or a pen hides what it's aiming at, so
// it only aims, for as long as it touches the market, and the Fan button does the rest.
pub view Board() {
  <TurnCanvas
    id="market"
    role="img"
    aria-label="{play.game.market.title} Market, from above"
    on.hover={aiming.hover_at(place_of(value))}
    on.leave={aiming.hover_at(none)}
    on.press={aiming.fan()}
    on.aim={aiming.aim_at(place_of(value))}
    on.mount={await keep_drawing(element)}
  />
}

fn place_of(event: PointerEvent) -> Vector {
  Camera { width: event.width, height: event.height }.place_at(Vector { x: event.x, y: event.y })
}

fn keep_drawing(canvas: HTMLCanvasElement) {
  var scene: Scene? = none, paused_at = 0.0
  is_calm = Window.matches_media("(prefers-reduced-motion: reduce)")
  loop {
    now = (await Window.next_frame()) / 1000.0
    if play.game.phase is :fanning(_) { paused_at = now }
    (camera, market) = (camera_for(canvas), play.game.market)
    if not (scene is some(ready) and ready.suits(camera, market)) {
      scene = scene_for(canvas, camera, market)
    }

    if scene is some(ready) {
      pitches = Both { near: pitch_of(:near), far: pitch_of(:far) }
      ready.draw(play.game, pitches, if is_calm { 0.0 } else { now }, now - paused_at)
    }
  }
}

fn pitch_of(end: End) -> Pitch {
  holder = play.lineup.player_at(end)
  is_waiting = play.is_setting and end != play.end_to_aim
  has_arrow = play.game.phase is :aiming and not is_waiting
  Pitch { holder, name: play.name_of(holder), sweep: aiming.sweeps.of(end), has_arrow }
}

// More than two pixels to a point would cost a phone more than it would show.
fn camera_for(canvas: HTMLCanvasElement) -> Camera {
  density = min(window.device_pixel_ratio, 2.0)
  Camera {
    width: (F64(canvas.client_width) * density).round(),
    height: (F64(canvas.client_height) * density).round(),
  }
}
