// Puts the whole picture together, from back to front.
import browser
import ../rules/grid
import ../rules/night { Night }
import ../rules/orchard { Orchard }
import ../rules/units { night_ticks }
import ./brush { Pen, Raster }
import ./camera { Camera, Point }
import ./color { ease }
import ./land
import ./sky
import ./tower { Rotor }
import ./trees { Pose }

// What's kept from one frame to the next.
pub type Scene {
  pub readonly orchard: Orchard,
  grass: Raster,
  seconds: F64 = 0.0,
  rotor: Rotor = Rotor {},
}

pub fn Scene.new(orchard: Orchard) -> Scene { Scene { orchard, grass: land.paint_grass(orchard) } }

pub fn Scene.animate(edit self, seconds: F64) {
  @seconds += seconds
  @rotor.spin += 9.0 * seconds
}

pub fn Scene.draw(self, pen: Pen, camera: Camera, night: Night) {
  progress = F64(night.tick()) / F64(night_ticks)
  daylight = 0.35 * ease(progress, 0.85, 1.0)
  pen.line_cap = :round
  pen.line_join = :round
  sky.draw(pen, camera, progress, daylight, @seconds)
  land.draw_bank(pen, camera, @orchard, daylight)

  pen.save()
  land.clip_to_rim(pen, camera, @orchard)
  land.lay(pen, camera, @grass)
  land.shade(pen, camera, daylight)
  pen.restore()

  land.draw_fence(pen, camera, @orchard, 270, daylight)
  @draw_rows(pen, camera, night, daylight)
  land.draw_fence(pen, camera, @orchard, 90, daylight)
}

// The plots are listed from north to south, which is from back to front.
fn Scene.draw_rows(self, pen: Pen, camera: Camera, night: Night, daylight: F64) {
  for i, plot in grid.plots {
    if i == grid.plots.size / 2 {
      tower.draw(
        pen,
        camera,
        camera.on_ground(@orchard, Point { x: 0.0, y: 0.0 }),
        @rotor,
        daylight,
      )
    }

    foot = camera.on_ground(@orchard, Point { x: F64(plot.cell.x), y: F64(plot.cell.y) })
    pose = Pose { foot, scale: camera.scale, seed: i, sway: 0.0, daylight, ripeness: 0.0 }
    trees.draw(pen, night.trees[i], pose)
  }
}
