// The harvest, mapped beside each tree's coldest moment. The maps are measured in cells, with the
// fan at the origin and north at the top.
import browser
import ./game
import ./rules/grid
import ./rules/harvest { Crop, Harvest }
import ./rules/tree { blossoms_per_tree }
import ./rules/units { celsius }
import ./scene/color { Color, along, byte, hex }
import ./scene/relief
import ./words

const marker_radius = 0.92

const never_froze = hex(0xffabc9)

// The stops are in degrees above the frost point.
const by_margin = [(-2.5, hex(0x7f7bff)), (-1.0, hex(0x62b4ff)), (0.0, hex(0xd5efff))]

pub view Maps(harvest: Harvest, edit chosen: Int) {
  <div class="maps">
    <figure id="harvest-map">
      <figcaption>
        <h2>"The harvest"</h2>
        <p>"Peaches on each tree, from {blossoms_per_tree} blossoms"</p>
      </figcaption>
      <TreeMap harvest={harvest} chosen={edit @chosen} label="A map of the harvest">
        view marker(crop) { <Peaches crop={crop}/> }
      </TreeMap>
    </figure>
    <figure id="cold-map">
      <figcaption>
        <h2>"The coldest moment"</h2>
        <p>"How cold it got, and when. Pink trees never froze."</p>
      </figcaption>
      <TreeMap harvest={harvest} chosen={edit @chosen} label="A map of the coldest moments">
        view marker(crop) { <Coldest crop={crop}/> }
      </TreeMap>
    </figure>
  </div>
}

// On a phone the diary may be out of sight. It's drawn first, since its words can change its
// height.
fn show_diary() {
  await next_draw()
  Window.scroll_into_view("diary")
}

// The diary's list of trees makes the same choice from a keyboard.
view TreeMap(harvest: Harvest, edit chosen: Int, label: Str, marker: view(Crop)) {
  <div class="map">
    <canvas
      width={relief.size}
      height={relief.size}
      on.mount={relief.paint(element, game.night.orchard)}
    ></canvas>
    <svg viewBox="-12 -12 24 24" role="img" aria-label={label}>
      <path class="fan" d="M-.5 -.3 .5 .3V-.3L-.5 .3Z"/>
      for i, plot in grid.plots key i {
        <g
          class="tree"
          role="presentation"
          class.chosen={i == @chosen}
          transform="translate({plot.cell.x} {plot.cell.y})"
          on.pointermove={if not event.touch { @chosen = i }}
          on.click={
            @chosen = i
            await show_diary()
          }
        >
          <rect x="-1" y="-1.15" width="2" height="3" rx="0.5"/>
          marker(harvest.crops[i])
        </g>
      }
    </svg>
  </div>
}

// The peach's area is the part of the tree's blossoms that survived.
view Peaches(crop: Crop) {
  <circle class="full-crop" r={marker_radius}/>
  <circle class="peach" r={marker_radius * (F64(crop.peaches) / F64(blossoms_per_tree)).sqrt()}/>
  <text class="count" y="1.65">{crop.peaches}</text>
}

view Coldest(crop: Crop) {
  tint = tint_for(crop.coldest - game.night.weather.frost_point)

  <circle r={marker_radius} fill="rgb({byte(tint.red)} {byte(tint.green)} {byte(tint.blue)})"/>
  <text class="temperature" y="0.24">{words.tenths(crop.coldest)}</text>
  <text class="time" y="1.6">{words.hour_and_minute(crop.coldest_tick)}</text>
}

fn tint_for(margin: Int) -> Color {
  if margin < 0 { along(by_margin, celsius(margin)) } else { never_froze }
}

expect tint_for(0) == never_froze and tint_for(-1) != never_froze
