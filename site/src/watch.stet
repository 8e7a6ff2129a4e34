// The panel during the night.
import ./controls
import ./game
import ./words

pub view Watch() {
  <header>
    <h1 class="place">{game.night.orchard.name}</h1>
    <p id="clock">{words.clock(game.night.tick())}</p>
  </header>
  <dl class="gauges">
    <div class="blossoms">
      <dt>"Blossoms alive"</dt>
      <dd id="blossoms">{game.night.blossoms().with_commas()}</dd>
    </div>
    <div class="warmth">
      <dt>"Warm layer"</dt>
      <dd id="warm-layer">{words.degrees(game.night.warm_layer())}</dd>
    </div>
    <div class="freezing">
      <dt>"Trees freezing"</dt>
      <dd id="freezing">{game.night.freezing_count()}</dd>
    </div>
  </dl>
  <controls.Buttons/>
}
