// The canvas, and the loop that keeps it painted.
import browser
import ./game
import ./scene/camera { Camera }
import ./scene/layer
import ./scene/scene { Scene }

fn animate(canvas: HTMLCanvasElement) {
  var scene = Scene(game.night.orchard)
  var last_frame = await Window.next_frame()
  loop {
    now = await Window.next_frame()
    if scene.orchard != game.night.orchard { scene = Scene(game.night.orchard) }
    scene.animate(game.night, min(now - last_frame, 100.0) / 1000.0)
    last_frame = now
    paint(canvas, edit scene)
  }
}

fn paint(canvas: HTMLCanvasElement, edit scene: Scene) {
  (width, height) = (F64(canvas.client_width), F64(canvas.client_height))
  if width < 1.0 or height < 1.0 { return }
  density = min(window.device_pixel_ratio, 2.0)
  pen = layer.prepare(canvas, width, height, density) else return
  scene.draw(pen, Camera(width, height, density: density), game.night)
}

pub view Stage() {
  <canvas
    id="scene"
    role="img"
    aria-label="The orchard at {game.night.orchard.name}"
    on.mount={await animate(element)}
  ></canvas>
}
