// The panel before a night begins.
import ./forecast { Forecast }
import ./game
import ./records
import ./rules/orchard { Orchard, orchards }
import ./sound
import ./stars { Goals, Stars }

// The focus moves on, so that Space starts the night that was just chosen.
fn choose(orchard: Orchard) {
  game.choose(orchard)
  Window.focus("start")
}

pub view Dusk() {
  <h1>"Frost in the Peach Orchard"</h1>
  <p class="lead">
    "Cold air is pooling in the hollows. "
    <strong>"Hold Space, or press on the orchard,"</strong>
    " to stop the fan and blow warm air down on the blossoms. "
    "The warm layer is thin, and it has to last until dawn."
  </p>
  <div class="nights" role="group" aria-label="Nights">
    for orchard in orchards {
      <button aria-pressed={orchard == game.night.orchard} on.click={choose(orchard)}>
        <span>{orchard.name}</span>
        <span class="best">
          if records.best(orchard.name) is some(best) { <small>{best.with_commas()}</small> }
          <Stars goals={orchard.goals} peaches={records.best(orchard.name) else 0}/>
        </span>
      </button>
    }
  </div>
  <p class="story">{game.night.orchard.story}</p>
  <Forecast weather={game.night.weather} tick={0}/>
  <div class="buttons">
    <Goals goals={game.night.orchard.goals}/>
    <button id="start" class="primary" autofocus on.click={game.start()}>"Start the night"</button>
    <sound.Switch/>
  </div>
}
