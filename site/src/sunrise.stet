// The panel at sunrise.
import ./game
import ./records
import ./rules/orchard { Orchard, orchards }
import ./rules/weather { Growth }
import ./springs
import ./stars { Stars }
import ./words

// The player may still be pressing where the fan's button was, so the focus goes to the heading,
// and the buttons wait until it's full day.
pub view Sunrise() {
  <div class="scrolls">
    <h1 class="place" tabindex="-1" autofocus>"Sunrise at {game.night.orchard.name}"</h1>
    match game.outcome {
      :undecided => {}
      :uncounted => <Uncounted/>
      :blossoms(growth) => <Blossoms growth={growth}/>
      :harvest(peaches, is_new_best) => <Peaches peaches={peaches} is_new_best={is_new_best}/>
    }
  </div>
  if game.phase != :morning { return }
  if game.outcome == :uncounted {
    <Onward label="Go to {springs.of(game.night.orchard.name).growth().title}"/>
  } else if game.mode == :one_night {
    <Choices orchard={game.night.orchard}/>
  } else {
    <Onward label={if game.has_harvest { "Another spring" } else { "Next night" }}/>
  }
}

view Peaches(peaches: Int, is_new_best: Bool) {
  orchard = game.night.orchard
  best_title = if game.mode == :one_night { "best" } else { "best spring" }

  <div class="score">
    <p id="peaches">
      <strong>{peaches.with_commas()}</strong>
      if peaches == 1 { " peach" } else { " peaches" }
    </p>
    <Stars goals={game.goals} peaches={peaches}/>
  </div>
  <div class="verdict">
    <p>{compare(peaches, game.season.tonight().left_alone.blossoms())}</p>
    if game.goals.first_where(goal => goal > peaches) is some(goal) {
      <p>"{(goal - peaches).with_commas()} more would earn the next star."</p>
    }
    if is_new_best {
      <p>"That's your {best_title} here yet."</p>
    } else if records.best(orchard.name, game.mode) is some(best) and best > peaches {
      <p>"Your {best_title} here is {best.with_commas()}."</p>
    }
  </div>
}

view Blossoms(growth: Growth) {
  (left, lost) = (game.night.blossoms(), game.night.blossoms_lost())

  <p id="blossoms-left">
    <strong>{left.with_commas()}</strong>
    if left == 1 { " blossom left" } else { " blossoms left" }
  </p>
  <div class="verdict">
    <p>{compare(left, game.season.tonight().left_alone.blossoms())}</p>
    <p>
      "{lost.with_commas()} {if lost == 1 { "was" } else { "were" }} lost in {words.night_title(growth)}."
    </p>
  </div>
}

view Uncounted() {
  live saved = springs.of(game.night.orchard.name)

  <p role="alert">
    "This night didn't count. Another tab moved this spring on, or started it over."
  </p>
  <p class="verdict">
    "It's now at {words.night_title(@saved.growth())}, "
    "with {@saved.blossoms().with_noun("blossom", "blossoms")}."
  </p>
}

// The only way on from a spring's sunrise is to the dusk that's saved.
view Onward(label: Str) {
  <div class="buttons">
    <button class="primary" on.click={game.go_to_dusk()}>{label}</button>
  </div>
}

view Choices(orchard: Orchard) {
  next: read Orchard? = orchards.get(place_of(orchard) + 1)

  <div class="buttons">
    <button on.click={game.start()}>"Try again"</button>
    <button class="primary" on.click={game.choose(next else orchards[0], :one_night)}>
      if next is none { "Choose a night" } else { "Next night" }
    </button>
  </div>
}

fn place_of(orchard: Orchard) -> Int {
  orchards.find(orchard) else panic("every orchard is in the list")
}

fn compare(saved: Int, alone: Int) -> Text {
  gap = (saved - alone).abs().with_commas()
  if saved == alone {
    return "That's just what the fan would have saved by itself."
  }

  "That's {gap} {if saved > alone { "more" } else { "fewer" }} than the fan would have saved by itself."
}
