// The panel at sunrise.
import ./game
import ./records
import ./rules/harvest { Harvest }
import ./rules/orchard { Orchard, orchards }
import ./stars { Stars }

// The player may still be pressing where the fan's button was, so the focus goes to the heading,
// and the buttons wait until the fruit is ripe.
pub view Sunrise(harvest: Harvest) {
  orchard = game.night.orchard

  <h1 class="place" tabindex="-1" autofocus>"Sunrise at {orchard.name}"</h1>
  <div class="score">
    <p id="peaches">
      <strong>{harvest.peaches.with_commas()}</strong>
      if harvest.peaches == 1 { " peach" } else { " peaches" }
    </p>
    <Stars goals={orchard.goals} peaches={harvest.peaches}/>
  </div>
  <div class="verdict">
    <p>{compare(harvest.peaches, game.left_alone.blossoms())}</p>
    if orchard.goals.first_where(goal => goal > harvest.peaches) is some(goal) {
      <p>"{(goal - harvest.peaches).with_commas()} more would earn the next star."</p>
    }
    if game.is_new_best {
      <p>"That's your best here yet."</p>
    } else if records.best(orchard.name) is some(best) and best > harvest.peaches {
      <p>"Your best here is {best.with_commas()}."</p>
    }
  </div>
  if game.phase == :morning { <Choices orchard={orchard}/> }
}

view Choices(orchard: Orchard) {
  next: read Orchard? = orchards.get(place_of(orchard) + 1)

  <div class="buttons">
    <button on.click={game.start()}>"Try again"</button>
    <button class="primary" on.click={game.choose(next else orchards[0])}>
      if next is none { "Choose a night" } else { "Next night" }
    </button>
  </div>
}

fn place_of(orchard: Orchard) -> Int {
  orchards.find(orchard) else panic("every orchard is in the list")
}

fn compare(peaches: Int, alone: Int) -> Text {
  gap = (peaches - alone).abs().with_commas()
  if peaches == alone {
    return "That's just what the fan would have saved by itself."
  }

  "That's {gap} {if peaches > alone { "more" } else { "fewer" }} than the fan would have saved by itself."
}
