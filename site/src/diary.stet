// One tree's night, from dusk to sunrise.
import ./chart { Chart, Line, Scale }
import ./game
import ./rules/grid
import ./rules/harvest { Crop }
import ./rules/night { Night }
import ./rules/season { Comparison }
import ./words

pub fn scale_for(night: Night) -> Scale { Scale.around(night.weather.frost_point, 7.5, 4.0) }

pub view Diary(crops: [Crop], shown: Comparison, edit chosen: Int) {
  night = shown.played
  (crop, scale) = (crops[@chosen], scale_for(night))

  <figure id="diary">
    <figcaption>
      <select aria-label="Tree" value={edit @chosen}>
        for i, plot in grid.plots key i { <option value={i}>"Tree {plot.name}"</option> }
      </select>
      <p id="tree-story">
        if game.has_harvest {
          "{crop.survivors.with_noun("peach", "peaches")}. "
        } else {
          lost = night.trees[@chosen].blossoms_lost()
          "{crop.survivors.with_noun("blossom", "blossoms")} left, and {lost} lost tonight. "
        }
        "It was coldest at {words.clock(crop.coldest_tick)}, at {words.degrees(crop.coldest)}."
      </p>
      <ul class="key">
        <li class="actual">"Its temperature"</li>
        <li class="alone">"Had you never held"</li>
        <li class="held">"Fan held"</li>
      </ul>
    </figcaption>
    <Chart
      label="The tree's temperature"
      scale={scale}
      frost_point={night.weather.frost_point}
      dot={(crop.coldest_tick, crop.coldest)}
    >
      for (from, to) in spells(night.holds) key from {
        <rect
          class="held"
          x={from}
          y={-scale.top}
          width={to - from}
          height={scale.top - scale.bottom}
        />
      }
      <Line class="alone" temperatures={shown.left_alone.trees[@chosen].readings} spacing={1}/>
      <Line class="actual" temperatures={night.trees[@chosen].readings} spacing={1}/>
    </Chart>
  </figure>
}

// The tick at which each hold began, and the one at which it ended.
pub fn spells(holds: [Bool]) -> List<(Int, Int)> {
  var found = List<(Int, Int)>()
  for tick, is_held in holds {
    if not is_held { continue }
    if tick > 0 and holds[tick - 1] {
      found[found.size - 1].1 += 1
    } else {
      found.push((tick, tick + 1))
    }
  }

  found
}

expect spells([true, false, false, true, true]) == [(0, 1), (3, 5)]
expect spells([false]).is_empty()
