// The panel before a night begins.
import browser
import widgets/dialog
import ./forecast { Forecast }
import ./game
import ./records
import ./rules/orchard { Mode, Orchard, orchards }
import ./sound
import ./springs
import ./stars { Goals, Stars }
import ./words

// The focus moves on, so that Space starts the night that was just chosen.
fn choose(orchard: Orchard, mode: Mode) {
  game.choose(orchard, mode)
  Window.focus("start")
}

action ask_to_start_over(orchard: Text) {
  skip if running

  is_sure = await dialog.confirm(
    "Start the spring over?",
    detail: "{orchard} goes back to Pink Bud, with all its blossoms. Your bests are kept.",
    accept: "Start over",
    decline: "Keep this spring",
    is_destructive: true,
  )

  if is_sure {
    springs.start_over(orchard)
    Window.focus("start")
  }
}

pub view Dusk() {
  <div class="scrolls">
    <h1>"Frost in the Peach Orchard"</h1>
    <p class="lead">
      <span>"Cold air is pooling in the hollows. "</span>
      <strong>"Hold Space, or press on the orchard,"</strong>
      " to stop the fan and blow warm air down on the blossoms. "
      <span>"The warm layer is thin, and it has to last until dawn."</span>
    </p>
    <div class="choices">
      <Orchards/>
      <div class="modes segmented" role="group" aria-label="What to play">
        for mode in Mode.all {
          <button aria-pressed={mode == game.mode} on.click={choose(game.night.orchard, mode)}>
            {mode.title}
          </button>
        }
      </div>
    </div>
    if game.night.growth is some(growth) {
      <p class="story tonight">
        <strong>{words.night_title(growth)}</strong>
        " Frost point {words.whole_degrees(game.night.weather.frost_point)}. "
        "{game.night.blossoms().with_noun("blossom", "blossoms")} left."
      </p>
    } else {
      <p class="story">{game.night.orchard.story}</p>
    }
    <Forecast weather={game.night.weather} tick={0}/>
  </div>
  <div class="buttons">
    <Goals goals={game.goals}/>
    <button id="start" class="primary" autofocus on.click={game.start()}>"Start the night"</button>
    if game.season.spring is some(spring) and spring.is_under_way() {
      <button id="start-over" on.click={ask_to_start_over(game.night.orchard.name)}>
        "Start the spring over"
      </button>
    }
    <sound.Switch/>
  </div>
}

view Orchards() {
  // An observer is called at once, and then whenever the list's room changes, as when a phone is
  // turned.
  task keep_the_chosen_one_in_view {
    restart on game.night.orchard.name

    await next_draw()
    list = document.element("div.orchards")
    ResizeObserver(
      _ => list.query_selector("[aria-pressed=true]")?.scroll_into_view(block: :nearest)
    ).observe(list)
  }

  <div class="orchards" role="group" aria-label="Orchards">
    for orchard in orchards { <OrchardButton orchard={orchard}/> }
  </div>
}

view OrchardButton(orchard: Orchard) {
  live best = records.best(orchard.name, game.mode)
  live spring = springs.of(orchard.name)

  <button aria-pressed={orchard == game.night.orchard} on.click={choose(orchard, game.mode)}>
    <div>
      <span>{orchard.name}</span>
      if @spring.is_under_way() {
        <em class="reached">"Spring: {words.night_number(@spring.growth())}"</em>
      }
    </div>
    <span class="best">
      if @best is some(best) { <small>{best.with_commas()}</small> }
      <Stars goals={orchard.goals_for(game.mode)} peaches={@best else 0}/>
    </span>
  </button>
}
