// A spring: three nights on one orchard's land, with the trees carried from each to the next.
import json { Json }
import ./grid
import ./night { Night }
import ./orchard { Orchard }
import ./tree { blossoms_after }
import ./units { degree, night_ticks }
import ./weather { Growth }

const nights = Growth.all.size

// Even a whole spring at absolute zero would do less harm than this.
const worst_dose = nights * (night_ticks + 1) * 274 * degree

// A spring as it stands between two nights. `holds` has those of each finished night, and `doses`
// has each tree's harm so far. `attempt` tells it from the springs that came before it.
pub type Spring {
  pub readonly attempt: Int,
  pub readonly holds: List<List<Bool>>,
  pub readonly doses: List<Int>,
}
  claim @holds.size < nights and every night in @holds { night.size == night_ticks }
  claim @doses.size == grid.plots.size and every dose in @doses { 0 <= dose <= worst_dose }
  // Each tree begins a spring unharmed.
  claim if @holds.is_empty() {
    every dose in @doses { dose == 0 }
  }
  claim every method { is_no_earlier(self, old self) }

pub Spring is Json { is_saved = true }

// Short of a new attempt, no finished night is undone, and no harm is healed.
pub spec fn is_no_earlier(now: Spring, before: Spring) -> Bool {
  now.attempt > before.attempt
    or (now.attempt == before.attempt
      and now.holds.starts_with(before.holds)
      and every i, dose in before.doses { now.doses[i] >= dose })
}

pub fn Spring.new(attempt: Int = 0) -> Spring {
  claim result.attempt == attempt and result.holds.is_empty()

  Spring { attempt, holds: [], doses: List.filled(grid.plots.size, 0) }
}

// The night that it has reached.
pub fn Spring.growth(self) -> Growth {
  claim Int(result) == @holds.size

  Growth.all[@holds.size]
}

pub fn Spring.is_under_way(self) -> Bool { not @holds.is_empty() }

pub fn Spring.blossoms(self) -> Int { @doses.sum(dose => blossoms_after(dose)) }

// Whether this is the night that the spring has reached, begun with the trees that it has.
pub fn Spring.leads_to(self, night: Night) -> Bool {
  claim result
    == (night.growth == @growth() and every i, tree in night.trees { tree.carried == @doses[i] })

  night.growth == @growth() and night.trees.map(tree => tree.carried) == @doses
}

pub fn Spring.dusk(self, orchard: Orchard) -> Night {
  claim @leads_to(result) and identical(result.orchard, orchard) and result.holds.is_empty()

  Night(orchard, growth: @growth(), doses: @doses)
}

// A sunrise saves the night's holds and each tree's harm. The third ends the spring instead.
pub spec fn Spring.follows(self, before: Spring, night: Night) -> Bool {
  if night.growth == Growth.petal_fall {
    @attempt == before.attempt + 1 and @holds.is_empty()
  } else {
    @attempt == before.attempt
      and @holds == before.holds + [night.holds]
      and every i, tree in night.trees { @doses[i] == tree.dose }
  }
}

pub fn Spring.finish(edit self, night: Night) {
  require night.is_over() and @leads_to(night)
  claim @follows(old self, night)

  if night.is_last() { return @start_over() }
  doses = night.trees.map(tree => tree.dose)
  if doses.any(dose => dose > worst_dose) { panic("no air is colder than absolute zero") }
  @holds.push(night.holds)
  @doses = doses
}

pub fn Spring.start_over(edit self) {
  claim @attempt == old @attempt + 1 and @holds.is_empty()

  self = Spring(attempt: @attempt + 1)
}

// Each tree begins a night exactly as the last sunrise left it, so lost blossoms never return.
pub proof fn trees_carry_over(at_dusk: Spring, sunrise: Night, saved: Spring, next: Night) {
  require saved.follows(at_dusk, sunrise) and sunrise.growth != Growth.petal_fall
  require saved.leads_to(next)
  claim every i, before in sunrise.trees {
    next.trees[i].carried == before.dose
      and next.trees[i].blossoms_at_dusk() == before.blossoms()
      and next.trees[i].blossoms() <= before.blossoms()
  }
}

// Plays the finished nights again. There's no chance in the weather, so the same holds bring the
// same temperatures.
pub fn Spring.replay(self, orchard: Orchard) -> List<Night> {
  claim result.size == @holds.size

  var played = List<Night>(), spring = Spring()
  for holds in @holds {
    var night = spring.dusk(orchard)
    for is_held in holds { night.advance(is_held) }
    spring.finish(night)
    played.push(night)
  }

  played
}
