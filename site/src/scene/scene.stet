// Puts the whole picture together, from back to front.
import browser
import ../rules/night { Night }
import ../rules/orchard { Orchard }
import ../rules/units { night_ticks }
import ./brush { Pen, Raster }
import ./camera { Camera }
import ./color { ease }
import ./land
import ./sky

// What's kept from one frame to the next.
pub type Scene { pub readonly orchard: Orchard, grass: Raster, seconds: F64 = 0.0 }

pub fn Scene.new(orchard: Orchard) -> Scene { Scene { orchard, grass: land.paint_grass(orchard) } }

pub fn Scene.animate(edit self, seconds: F64) { @seconds += seconds }

pub fn Scene.draw(self, pen: Pen, camera: Camera, night: Night) {
  progress = F64(night.tick()) / F64(night_ticks)
  daylight = 0.35 * ease(progress, 0.85, 1.0)
  pen.line_cap = :round
  pen.line_join = :round
  sky.draw(pen, camera, progress, daylight, @seconds)
  land.draw_bank(pen, camera, @orchard, daylight)

  pen.save()
  land.clip_to_rim(pen, camera, @orchard)
  land.lay(pen, camera, @grass)
  land.shade(pen, camera, daylight)
  pen.restore()

  land.draw_fence(pen, camera, @orchard, 270, daylight)
  land.draw_fence(pen, camera, @orchard, 90, daylight)
}
