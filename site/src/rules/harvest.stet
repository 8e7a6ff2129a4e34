// What a night leaves at sunrise.
import ./night { Night }
import ./weather { Growth }

// One tree's surviving blossoms, and its coldest moment on one night.
pub data Crop { survivors: Int, coldest: Int, coldest_tick: Int }

// Sets what each tree has left after `latest` beside its coldest moment on `chosen`, which may be
// an earlier night of the same spring. The crops go with `grid.plots`.
pub fn survey(latest: Night, chosen: Night) -> List<Crop> {
  claim result.size == latest.trees.size
  claim every i, tree in latest.trees { result[i].survivors == tree.blossoms() }

  // The coldest moment is one that the tree really had, it had none colder, and none as cold
  // before.
  claim every i, tree in chosen.trees {
    tree.readings[result[i].coldest_tick] == result[i].coldest
      and every reading in tree.readings { result[i].coldest <= reading }
      and every tick in 0..result[i].coldest_tick { result[i].coldest < tree.readings[tick] }
  }

  List.filled_by(latest.trees.size, i => Crop {
    survivors: latest.trees[i].blossoms(),
    coldest: chosen.trees[i].coldest(),
    coldest_tick: chosen.trees[i].coldest_tick,
  })
}

// How many peaches there are. There's nothing to pick until the night is over, or in a spring,
// until the third one is.
pub fn pick(night: Night) -> Int? {
  claim (result is not none)
    == (night.is_over() and night.growth != Growth.pink_bud and night.growth != Growth.full_bloom)

  // Each blossom that survived is one peach.
  claim if result is some(peaches) {
    peaches == night.blossoms() and peaches == survey(night, night).sum(crop => crop.survivors)
  }

  if night.is_over() and night.is_last() { night.blossoms() } else { none }
}

// The place of the tree that got coldest.
pub fn coldest_tree(crops: [Crop]) -> Int {
  claim every crop in crops { crops[result].coldest <= crop.coldest }

  var found = 0
  for i, crop in crops {
    if crop.coldest < crops[found].coldest { found = i }
  }

  found
}

pub fn stars(goals: [Int], peaches: Int) -> Int { goals.count(goal => peaches >= goal) }
