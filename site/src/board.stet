// The canvas that shows the market.
import browser
import ./picture/camera { Camera }
import ./picture/scene { Scene, scene_for }
import ./play

pub view Board() {
  <canvas
    id="market"
    role="img"
    aria-label="{play.game.market.title} Market, from above"
    on.mount={await keep_drawing(element)}
  ></canvas>
}

fn keep_drawing(canvas: HTMLCanvasElement) {
  var scene: Scene? = none
  loop {
    now = await Window.next_frame()
    (camera, market) = (camera_for(canvas), play.game.market)
    if not (scene is some(ready) and ready.suits(camera, market)) {
      scene = scene_for(canvas, camera, market)
    }

    if scene is some(ready) { ready.draw(play.game, now / 1000.0) }
  }
}

// More than two pixels to a point would cost a phone more than it would show.
fn camera_for(canvas: HTMLCanvasElement) -> Camera {
  density = min(window.device_pixel_ratio, 2.0)
  Camera {
    width: (F64(canvas.client_width) * density).round(),
    height: (F64(canvas.client_height) * density).round(),
  }
}
