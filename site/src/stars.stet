import icons { Icon }
import ./rules/harvest

pub view Stars(goals: [Int], peaches: Int) {
  earned = harvest.stars(goals, peaches)

  <span class="stars" role="img" aria-label="{earned} of {goals.size} stars">
    for i in 0..goals.size {
      <span class.earned={i < earned}><Icon name={icons.star}/></span>
    }
  </span>
}
