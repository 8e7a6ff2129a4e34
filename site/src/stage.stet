// The canvas, and the loop that keeps it painted.
import browser
import ./game
import ./scene/camera { Camera }
import ./scene/scene { Scene }

fn animate(canvas: HTMLCanvasElement) {
  pen = canvas.get_context("2d", alpha: false) else return
  var scene = Scene(game.night.orchard)
  var last_frame = await Window.next_frame()
  loop {
    now = await Window.next_frame()
    if scene.orchard != game.night.orchard { scene = Scene(game.night.orchard) }
    scene.animate(min(now - last_frame, 100.0) / 1000.0)
    last_frame = now
    if fit(canvas, pen) is some(camera) { scene.draw(pen, camera, game.night) }
  }
}

// Gives the canvas the screen's own pixels, up to two to a CSS pixel. It's none if there's no room.
fn fit(canvas: HTMLCanvasElement, pen: CanvasRenderingContext2D) -> Camera? {
  (width, height) = (F64(canvas.client_width), F64(canvas.client_height))
  if width < 1.0 or height < 1.0 { return none }
  density = min(window.device_pixel_ratio, 2.0)
  (columns, rows) = ((width * density).to_int_clamped(), (height * density).to_int_clamped())
  if canvas.width != columns or canvas.height != rows {
    canvas.width = columns
    canvas.height = rows
  }

  pen.set_transform(density, 0, 0, density, 0, 0)
  Camera(width, height)
}

pub view Stage() {
  <canvas
    id="scene"
    role="img"
    aria-label="The orchard at {game.night.orchard.name}"
    on.mount={await animate(element)}
  ></canvas>
}
