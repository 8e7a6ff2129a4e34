// A chart of temperature through the night. Inside it, x is in ticks and y is in degrees below
// zero, so it stretches to any size. Its labels are HTML, which doesn't stretch.
import ./rules/units { celsius, degree, night_ticks }
import ./words

// There's a mark at the frost point, and one this far to each side of it if the chart reaches that
// far. Marks that were any closer would overlap on a phone.
const mark_spacing = 2 * degree

// `top` and `bottom` are in degrees.
pub data Scale { top: F64, bottom: F64 }

// A scale that reaches so many degrees above the frost point, and so many below it.
pub fn Scale.around(frost_point: Int, above: F64, below: F64) -> Scale {
  Scale { top: celsius(frost_point) + above, bottom: celsius(frost_point) - below }
}

// How far down the chart a temperature is, in percent.
fn Scale.down(self, temperature: Int) -> F64 {
  100.0 * (@top - celsius(temperature)) / (@top - @bottom)
}

// The dot marks one moment, as a tick and a temperature.
pub view Chart(label: Str, scale: Scale, frost_point: Int, dot: (Int, Int), children: view()) {
  frost = -celsius(frost_point)
  marks = [frost_point + mark_spacing, frost_point, frost_point - mark_spacing].filter(
    mark => scale.bottom < celsius(mark)
  )

  <div class="chart">
    <div class="plot">
      <svg
        viewBox="0 {-scale.top} {night_ticks} {scale.top - scale.bottom}"
        preserveAspectRatio="none"
        role="img"
        aria-label={label}
      >
        <rect class="frost" y={frost} width={night_ticks} height={-scale.bottom - frost}/>
        for mark in marks {
          if mark != frost_point {
            <line x2={night_ticks} y1={-celsius(mark)} y2={-celsius(mark)}/>
          }
        }
        children()
      </svg>
      for mark in marks {
        <span class="level mark" style.top="{scale.down(mark)}%">{words.whole_degrees(mark)}</span>
      }
      <span class="level" style.top="{scale.down(frost_point)}%">"frost"</span>
      <span
        class="dot"
        style.left="{100.0 * F64(dot.0) / F64(night_ticks)}%"
        style.top="{scale.down(dot.1)}%"
      ></span>
    </div>
    <div class="hours" aria-hidden="true">
      for hour in ["10 pm", "12", "2", "4", "6 am"] { <span>{hour}</span> }
    </div>
  </div>
}

// A line through temperatures that are `spacing` ticks apart, beginning at dusk.
pub view Line(temperatures: [Int], spacing: Int, ...polyline) {
  points = List.filled_by(
    temperatures.size,
    i => "{i * spacing},{(-celsius(temperatures[i])).to_fixed(2)}",
  )

  <polyline points={points.join(" ")} .../>
}
