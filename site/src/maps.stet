// The harvest, mapped beside each tree's coldest moment. The maps are measured in cells, with the
// fan at the origin and north at the top.
import browser
import ./game
import ./rules/grid
import ./rules/harvest { Crop }
import ./rules/night { Night }
import ./rules/tree { blossoms_per_tree }
import ./rules/units { celsius }
import ./scene/color { Color, along, byte, hex }
import ./scene/relief
import ./words

const marker_radius = 0.92

// A flower that reaches 1 from its middle.
const five_petals = "M-.32 -.45 A.36 .36 0 1 1 .32 -.45 .36 .36 0 1 1 .52 .17 .36 .36 0 1 1 0 .55"
  + " .36 .36 0 1 1 -.52 .17 .36 .36 0 1 1 -.32 -.45Z"

const never_froze = hex(0xffabc9)

// The stops are in degrees above the frost point.
const by_margin = [(-2.5, hex(0x7f7bff)), (-1.0, hex(0x62b4ff)), (0.0, hex(0xd5efff))]

pub view Maps(crops: [Crop], night: Night, edit chosen: Int) {
  <div class="maps">
    <figure id="harvest-map">
      <figcaption>
        if game.has_harvest {
          <h2>"The harvest"</h2>
          <p>"Peaches on each tree, from {blossoms_per_tree} blossoms"</p>
        } else {
          <h2>"What's left"</h2>
          <p>"Blossoms on each tree, out of {blossoms_per_tree}"</p>
        }
      </figcaption>
      <TreeMap
        crops={crops}
        chosen={edit @chosen}
        label={if game.has_harvest { "A map of the harvest" } else { "A map of the blossoms left" }}
      >
        view marker(crop) { <Survivors crop={crop}/> }
      </TreeMap>
    </figure>
    <figure id="cold-map">
      <figcaption>
        <h2>
          "The coldest moment"
          if night.growth is some(growth) { " of {growth.title}" }
        </h2>
        <p>"How cold it got, and when. Pink trees never froze."</p>
      </figcaption>
      <TreeMap crops={crops} chosen={edit @chosen} label="A map of the coldest moments">
        view marker(crop) {
          <Coldest crop={crop} frost_point={night.weather.frost_point}/>
        }
      </TreeMap>
    </figure>
  </div>
}

// On a phone the diary may be out of sight. It's drawn first, since its words can change its
// height.
fn show_diary() {
  await next_draw()
  Window.scroll_into_view("diary")
}

// The diary's list of trees makes the same choice from a keyboard.
view TreeMap(crops: [Crop], edit chosen: Int, label: Str, marker: view(Crop)) {
  <div class="map">
    <canvas
      width={relief.size}
      height={relief.size}
      on.mount={relief.paint(element, game.night.orchard)}
    ></canvas>
    <svg viewBox="-12 -12 24 24" role="img" aria-label={label}>
      <path class="fan" d="M-.5 -.3 .5 .3V-.3L-.5 .3Z"/>
      for i, plot in grid.plots key i {
        <g
          class="tree"
          role="presentation"
          class.chosen={i == @chosen}
          transform="translate({plot.cell.x} {plot.cell.y})"
          on.pointermove={if not event.touch { @chosen = i }}
          on.click={
            @chosen = i
            await show_diary()
          }
        >
          <rect x="-1" y="-1.15" width="2" height="3" rx="0.5"/>
          marker(crops[i])
        </g>
      }
    </svg>
  </div>
}

// The marker's area is the part of the tree's blossoms that survived.
view Survivors(crop: Crop) {
  radius = marker_radius * (F64(crop.survivors) / F64(blossoms_per_tree)).sqrt()

  <circle class="full-crop" r={marker_radius}/>
  if game.has_harvest {
    <circle class="peach" r={radius}/>
  } else {
    <path class="flower" d={five_petals} transform="scale({radius})"/>
  }
  <text class="count" y="1.65">{crop.survivors}</text>
}

view Coldest(crop: Crop, frost_point: Int) {
  tint = tint_for(crop.coldest - frost_point)

  <circle r={marker_radius} fill="rgb({byte(tint.red)} {byte(tint.green)} {byte(tint.blue)})"/>
  <text class="temperature" y="0.24">{words.tenths(crop.coldest)}</text>
  <text class="time" y="1.6">{words.hour_and_minute(crop.coldest_tick)}</text>
}

fn tint_for(margin: Int) -> Color {
  if margin < 0 { along(by_margin, celsius(margin)) } else { never_froze }
}

expect tint_for(0) == never_froze and tint_for(-1) != never_froze
