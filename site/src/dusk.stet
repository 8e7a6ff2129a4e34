// The panel before a night begins.
import ./game
import ./rules/orchard { orchards }

pub view Dusk() {
  <h1>"Frost in the Peach Orchard"</h1>
  <p class="lead">
    "Cold air is pooling in the hollows. "
    <strong>"Hold Space, or press on the orchard,"</strong>
    " to stop the fan and blow warm air down on the blossoms. "
    "The warm layer is thin, and it has to last until dawn."
  </p>
  <div class="nights" role="group" aria-label="Nights">
    for orchard in orchards {
      <button aria-pressed={orchard == game.night.orchard} on.click={game.choose(orchard)}>
        {orchard.name}
      </button>
    }
  </div>
  <p class="story">{game.night.orchard.story}</p>
  <div class="buttons">
    <button class="primary" autofocus on.click={game.start()}>"Start the night"</button>
  </div>
}
