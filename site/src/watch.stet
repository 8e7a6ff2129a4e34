// The panel during the night.
import ./controls
import ./forecast { Forecast }
import ./game
import ./rules/advice { Advice }
import ./rules/grid
import ./rules/tree { blossoms_per_tree }
import ./rules/units { from_celsius }
import ./stars { Stars }
import ./words

pub view Watch() {
  live advice = game.message.advice

  <div class="scrolls">
    <header>
      <h1 class="place">
        {game.night.orchard.name}
        if game.night.growth is some(growth) { " " <small>{growth.title}</small> }
      </h1>
      <p id="clock">{words.clock(game.night.tick())}</p>
    </header>
    <Gauges/>
    <Forecast weather={game.night.weather} tick={game.night.tick()}/>
    <Legend/>
  </div>
  <p id="advice" role="status" class.urgent={@advice is :frost(_)} class.warm={@advice is :warming}>
    {say(@advice)}
  </p>
  <controls.Buttons/>
}

// The warm layer's bar is empty when it's no warmer than the frost point.
view Gauges() {
  live blossoms = game.night.blossoms()
  live warm_layer = game.night.warm_layer()
  live freezing = game.night.freezing_count()
  live frost_point = game.night.weather.frost_point

  <dl class="gauges">
    <div class="blossoms">
      <dt>"Blossoms " <Stars goals={game.goals} peaches={@blossoms}/></dt>
      <dd id="blossoms">{@blossoms.with_commas()}</dd>
      <Bar part={@blossoms} whole={grid.plots.size * blossoms_per_tree} goals={game.goals}/>
    </div>
    <div class="warmth">
      <dt>"Warm layer"</dt>
      <dd id="warm-layer">{words.degrees(@warm_layer)}</dd>
      <Bar
        part={@warm_layer - @frost_point}
        whole={from_celsius(game.night.weather.warm_layer) - @frost_point}
      />
    </div>
    <div class="freezing">
      <dt>"Trees freezing"</dt>
      <dd id="freezing">{@freezing}</dd>
      <Bar part={@freezing} whole={grid.plots.size}/>
    </div>
  </dl>
}

view Legend() {
  <ul class="legend" aria-label="What the blossoms' colors mean">
    <li class="safe">"Safe"</li>
    <li class="chilled">"Getting cold"</li>
    <li class="dying">"Freezing"</li>
    <li class="dead">"Lost for good"</li>
  </ul>
}

view Bar(part: Int, whole: Int, goals: List<Int> = []) {
  <dd class="bar" aria-hidden="true">
    <span style.width="{F64(1000 * max(part, 0) / whole) / 10.0}%"></span>
    for i, goal in goals key i {
      <i class="goal" style.left="{100.0 * F64(goal) / F64(whole)}%"></i>
    }
  </dd>
}

fn say(advice: Advice) -> Text {
  match advice {
    :wait => "No frost near. Let the fan turn, and save the warmth."
    :frost_near(direction) => "Frost is close in the {direction.name}. Get ready."
    :frost(direction) => "Frost in the {direction.name}! Hold as the fan comes round to it."
    :warming => "Warm air is coming down on the blossoms."
    :off_target => "The frost is off to one side. Let go, and aim at it."
    :not_needed => "Nothing needs warming this way. Let go."
    :spent => "The warm layer is spent this way. Let go."
    :all_lost => "Every blossom is lost."
  }
}
