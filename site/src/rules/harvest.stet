// What a night leaves at sunrise.
import ./night { Night }
import ./weather { Growth }

// One tree's peaches, and its coldest moment.
pub data Crop { peaches: Int, coldest: Int, coldest_tick: Int }

// `crops` goes with `grid.plots`.
pub type Harvest { pub readonly crops: List<Crop>, pub readonly peaches: Int }
  claim @peaches == @crops.sum(crop => crop.peaches)

// There's nothing to pick until the night is over, or in a spring, until the third one is.
pub fn pick(night: Night) -> Harvest? {
  claim (result is not none)
    == (night.is_over() and night.growth != Growth.pink_bud and night.growth != Growth.full_bloom)

  // Each blossom that survived is one peach.
  claim if result is some(harvest) {
    harvest.peaches == night.blossoms()
      and harvest.crops.size == night.trees.size
      and every i, tree in night.trees { harvest.crops[i].peaches == tree.blossoms() }
  }

  // The coldest moment is one that the tree really had, it had none colder, and none as cold
  // before.
  claim if result is some(harvest) {
    every i, tree in night.trees {
      tree.readings[harvest.crops[i].coldest_tick] == harvest.crops[i].coldest
        and every reading in tree.readings { harvest.crops[i].coldest <= reading }
        and every tick in 0..harvest.crops[i].coldest_tick {
          harvest.crops[i].coldest < tree.readings[tick]
        }
    }
  }

  if not (night.is_over() and night.is_last()) { return none }
  crops = night.trees.map(tree => Crop {
    peaches: tree.blossoms(),
    coldest: tree.coldest(),
    coldest_tick: tree.coldest_tick,
  })

  Harvest { crops, peaches: crops.sum(crop => crop.peaches) }
}

// The place of the tree that got coldest.
pub fn Harvest.coldest_tree(self) -> Int {
  claim every crop in @crops { @crops[result].coldest <= crop.coldest }

  var found = 0
  for i, crop in @crops {
    if crop.coldest < @crops[found].coldest { found = i }
  }

  found
}

pub fn stars(goals: [Int], peaches: Int) -> Int { goals.count(goal => peaches >= goal) }
