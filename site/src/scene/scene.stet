// Puts the whole picture together, from back to front.
import browser
import ../rules/fan { Fan }
import ../rules/grid
import ../rules/night { Night }
import ../rules/orchard { Orchard }
import ../rules/units { celsius, night_ticks }
import ./blanket { Blanket }
import ./brush { Pen }
import ./camera { Camera, Point }
import ./color { blend, ease }
import ./compass
import ./kept { Area, Layer, Raster, in_steps }
import ./land
import ./mist { Mist }
import ./petals { Petals }
import ./probe { Fields }
import ./sky
import ./tower { Rotor }
import ./trees { Look }
import ./trickles { Trickles }
import ./wind { Wind }

// What's kept from one frame to the next.
pub type Scene {
  pub readonly orchard: Orchard,
  grass: Raster,
  backdrop: Layer<(Camera, F64, F64)>,
  sprites: List<Layer<Look>>,
  mist: Mist,
  blanket: Blanket,
  trickles: Trickles,
  wind: Wind,
  petals: Petals,
  fields: Fields = Fields { low: [], high: [] },
  seconds: F64 = 0.0,
  rotor: Rotor = Rotor {},
}

pub fn Scene.new(orchard: Orchard) -> Scene {
  Scene {
    orchard,
    grass: land.paint_grass(orchard),
    backdrop: Layer(),
    sprites: grid.plots.map(_ => Layer<Look>()),
    mist: Mist(orchard),
    blanket: Blanket(),
    trickles: Trickles(orchard),
    wind: Wind(),
    petals: Petals(),
  }
}

// With `is_calm`, only what the player needs to see is moved.
pub fn Scene.animate(edit self, night: Night, fan: Fan, seconds: F64, is_calm: Bool) {
  fields = Fields.of(night.columns)
  if fields != @fields {
    @mist.update(fields.low, celsius(night.weather.frost_point))
    @blanket.update(fields.high)
    @fields = fields
  }

  // The engine stops at sunrise.
  @rotor.follow(Fan { ..fan, is_held: fan.is_held and not night.is_over() }, seconds)
  if is_calm { return }
  @seconds += seconds
  @rotor.spin += blend(if night.is_over() { 0.4 } else { 7.0 }, 26.0, @rotor.power) * seconds
  @wind.carry(seconds)
  if not night.is_over() { @wind.blow(@orchard, @fields, @rotor, seconds) }
  @petals.fall(night, seconds)
}

// `morning` runs from 0 at sunrise to 1 in full day. The trees only ripen if there's a harvest.
pub fn Scene.draw(
  edit self,
  pen: Pen,
  camera: Camera,
  night: Night,
  morning: F64,
  has_harvest: Bool,
) {
  progress = in_steps(F64(night.tick()) / F64(night_ticks), 360.0)
  daylight = blend(0.4 * ease(progress, 0.82, 1.0), 1.0, ease(morning, 0.0, 0.7))
  @draw_backdrop(pen, camera, progress, daylight)
  nighttime = ease(morning, 0.4, 0.0)
  if nighttime > 0.0 { @draw_air(pen, camera, nighttime) }
  @draw_rows(pen, camera, night, daylight, morning, has_harvest)
  @petals.draw(pen, camera, @orchard)
  @wind.draw(pen, camera)
  land.draw_fence(pen, camera, @orchard, 90, daylight)
  if nighttime > 0.0 { compass.draw(pen, camera, @orchard, nighttime) }
}

fn Scene.draw_air(self, pen: Pen, camera: Camera, opacity: F64) {
  pen.save()
  land.clip_to_rim(pen, camera, @orchard)
  @mist.draw(pen, camera, opacity)
  @trickles.draw(pen, camera, @seconds, opacity)
  pen.restore()
  wind.draw_wedge(pen, camera, @orchard, @rotor, opacity)
  @blanket.draw(pen, camera, @fields.high, @seconds, opacity)
}

fn Scene.draw_backdrop(edit self, pen: Pen, camera: Camera, progress: F64, daylight: F64) {
  area = Area {
    x: 0.0,
    y: 0.0,
    width: camera.width,
    height: camera.height,
    density: camera.density,
  }

  @backdrop.draw(pen, area, (camera, progress, daylight), back => {
    sky.draw(back, camera, progress, daylight)
    land.draw_bank(back, camera, @orchard, daylight)
    back.save()
    land.clip_to_rim(back, camera, @orchard)
    land.lay(back, camera, @grass)
    land.shade(back, camera, daylight)
    back.restore()
    land.draw_fence(back, camera, @orchard, 270, daylight)
  }, includes: @grass)
}

// The plots are listed from north to south, which is from back to front.
fn Scene.draw_rows(
  edit self,
  pen: Pen,
  camera: Camera,
  night: Night,
  daylight: F64,
  morning: F64,
  has_harvest: Bool,
) {
  middle = camera.on_ground(@orchard, Point { x: 0.0, y: 0.0 })
  for i, plot in grid.plots {
    if i == grid.plots.size / 2 { tower.draw(pen, camera, middle, @rotor, daylight) }
    foot = camera.on_ground(@orchard, Point { x: F64(plot.cell.x), y: F64(plot.cell.y) })
    look = Look.of(
      night.trees[i],
      night.growth else :full_bloom,
      i,
      camera,
      daylight,
      morning,
      has_harvest,
    )
    trees.draw(
      pen,
      edit @sprites[i],
      look,
      foot,
      wind.lean(@rotor, F64(plot.cell.bearing()), @seconds),
    )
  }
}
