// The canvas, and the loop that keeps it painted.
import browser
import ./game
import ./rules/fan { Fan }
import ./scene/brush
import ./scene/camera { Camera }
import ./scene/scene { Scene }

fn animate(canvas: HTMLCanvasElement) {
  var scene = Scene(game.night.orchard)
  var last_frame = await Window.next_frame()
  loop {
    now = await Window.next_frame()
    if scene.orchard != game.night.orchard { scene = Scene(game.night.orchard) }
    seconds = if game.phase == :paused { 0.0 } else { min(now - last_frame, 250.0) / 1000.0 }
    is_calm = Window.matches_media("(prefers-reduced-motion: reduce)")
    scene.animate(game.night, fan_to_show(now, is_calm), seconds, is_calm)
    last_frame = now
    paint(canvas, edit scene)
  }
}

// The fan is already turning at dusk, though the rules haven't started to move it.
fn fan_to_show(milliseconds: F64, is_calm: Bool) -> Fan {
  if game.phase != :dusk or is_calm { return game.night.fan }
  Fan { heading: (milliseconds / 25.0).to_int_clamped().floor_mod(360) }
}

fn paint(canvas: HTMLCanvasElement, edit scene: Scene) {
  (width, height) = (F64(canvas.client_width), F64(canvas.client_height))
  if width < 1.0 or height < 1.0 { return }
  density = min(window.device_pixel_ratio, 2.0)
  pen = brush.prepare(canvas, width, height, density) else return
  scene.draw(
    pen,
    Camera(width, height, density: density),
    game.night,
    game.ripeness,
    game.has_harvest,
  )
}

pub view Stage() {
  <canvas
    id="scene"
    role="img"
    aria-label="The orchard at {game.night.orchard.name}"
    on.mount={await animate(element)}
  ></canvas>
}
