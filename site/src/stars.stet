import icons { Icon }
import ./rules/harvest

pub view Stars(goals: [Int], peaches: Int) {
  earned = harvest.stars(goals, peaches)

  <span class="stars" role="img" aria-label="{earned} of {goals.size} stars">
    for i in 0..goals.size {
      <span class.earned={i < earned}><Icon name={icons.star}/></span>
    }
  </span>
}

// How many peaches each star takes.
pub view Goals(goals: [Int]) {
  <ol class="goals" aria-label="Goals">
    for i, goal in goals key i {
      <li>
        <Stars goals={goals} peaches={goal}/>
        {goal.with_commas()}
        if i == goals.size - 1 { <span class="unit">" peaches"</span> }
      </li>
    }
  </ol>
}
