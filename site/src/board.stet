// The canvas that shows the market.
import browser
import ./picture/camera { Camera }
import ./picture/pitch { Pitch }
import ./picture/scene { Scene, scene_for }
import ./play { Instant, Seat }
import ./rules/end { Both, End }
import ./rules/vector { Vector }

// A mouse aims by pointing and fans with a click. A finger or a pen hides what it's aiming at, so
// it only aims, for as long as it touches the market, and the Fan button does the rest.
pub view Board() {
  var mouse_pressed_at: Instant? = none
  var touching_pointers = Map<Int, Seat>()

  fn press(event: PointerEvent) {
    if is_mouse(event) {
      @mouse_pressed_at = if event.button == 0 { play.instant } else { none }
    } else if event.button == 0 {
      @touching_pointers[event.id] = play.seat
    }

    point(event)
  }

  fn point(event: PointerEvent) {
    if is_mouse(event) {
      play.hover_at(place_of(event))
    } else if @touching_pointers.get(event.id) == play.seat and play.is_aiming {
      play.aim_at(place_of(event))
    }
  }

  fn release(event: PointerEvent) {
    is_inside = 0.0 <= event.x <= event.width and 0.0 <= event.y <= event.height
    if is_mouse(event) and is_inside and @mouse_pressed_at == play.instant { play.fan() }
    end_press(event)
  }

  fn end_press(event: PointerEvent) {
    if is_mouse(event) {
      @mouse_pressed_at = none
    } else {
      @touching_pointers.swap_remove(event.id)
    }
  }

  <canvas
    id="market"
    role="img"
    aria-label="{play.game.market.title} Market, from above"
    on.pointerdown={press(event)}
    // The first half of a double click may have closed a dialog, or set the other player's sweep.
    // Only this event counts clicks.
    on.mousedown={if event.click_count > 1 { @mouse_pressed_at = none }}
    on.pointermove={point(event)}
    on.pointerup={release(event)}
    on.pointercancel={end_press(event)}
    on.pointerleave={if is_mouse(event) { play.hover_at(none) }}
    on.mount={await keep_drawing(element)}
  ></canvas>
}

fn is_mouse(event: PointerEvent) -> Bool { not event.touch and not event.pen }

fn place_of(event: PointerEvent) -> Vector {
  Camera { width: event.width, height: event.height }.place_at(Vector { x: event.x, y: event.y })
}

fn keep_drawing(canvas: HTMLCanvasElement) {
  var scene: Scene? = none, paused_at = 0.0
  is_calm = Window.matches_media("(prefers-reduced-motion: reduce)")
  loop {
    now = (await Window.next_frame()) / 1000.0
    if play.game.phase is :fanning(_) { paused_at = now }
    (camera, market) = (camera_for(canvas), play.game.market)
    if not (scene is some(ready) and ready.suits(camera, market)) {
      scene = scene_for(canvas, camera, market)
    }

    if scene is some(ready) {
      pitches = Both { near: pitch_of(:near), far: pitch_of(:far) }
      ready.draw(play.game, pitches, if is_calm { 0.0 } else { now }, now - paused_at)
    }
  }
}

fn pitch_of(end: End) -> Pitch {
  holder = play.lineup.player_at(end)
  is_waiting = play.is_setting and end != play.end_to_aim
  has_arrow = play.game.phase is :aiming and not is_waiting
  Pitch { holder, name: play.name_of(holder), sweep: play.sweeps.of(end), has_arrow }
}

// More than two pixels to a point would cost a phone more than it would show.
fn camera_for(canvas: HTMLCanvasElement) -> Camera {
  density = min(window.device_pixel_ratio, 2.0)
  Camera {
    width: (F64(canvas.client_width) * density).round(),
    height: (F64(canvas.client_height) * density).round(),
  }
}
