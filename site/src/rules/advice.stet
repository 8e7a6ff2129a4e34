// What an old hand would say about the night, just now.
import ./fan { Bearing, angle_between, half_width }
import ./grid
import ./night { Night }
import ./tree { Tree }
import ./units { degree }

pub type Direction = north | northeast | east | southeast | south | southwest | west | northwest

pub type Advice =
  | wait
  | frost_near(Direction)
  | frost(Direction)
  | warming
  | off_target
  | not_needed
  | spent
  | all_lost

// A tree that's less than this far above the frost point will soon be freezing.
const danger_margin = degree / 2

// A tree that's more than this far above it has no use for more warmth.
const comfort_margin = 3 * degree / 2

// The fan does little once the layer is no more than this much warmer than the trees.
const useful_warmth = degree * 8 / 10

const tree_bearings: List<Bearing> = grid.plots.map(plot => plot.cell.bearing())

pub spec fn is_dying(tree: Tree, night: Night) -> Bool {
  tree.blossoms() > 0 and tree.temperature() < night.weather.frost_point
}

pub fn advise(night: Night) -> Advice {
  // A player who isn't holding is warned of frost just when blossoms are dying.
  claim (result is :frost(_))
    == (not night.fan.is_held and any tree in night.trees { is_dying(tree, night) })

  // Nobody is told that all's well, in the orchard or in the draft, while blossoms are dying there.
  claim if result == :wait {
    every tree in night.trees { not is_dying(tree, night) }
  }

  claim if result == :not_needed {
    every i, tree in night.trees {
      not is_dying(tree, night) or night.fan.draft(tree_bearings[i]) == 0
    }
  }

  claim (result == :all_lost) == every tree in night.trees { tree.blossoms() == 0 }

  living = List.filled_by(night.trees.size, i => i).filter(i => night.trees[i].blossoms() > 0)
  coldest = living.min_by(i => night.trees[i].temperature()) else return :all_lost
  if night.fan.is_held { return judge_hold(night, living) }
  (tree, direction) = (night.trees[coldest], direction_of(tree_bearings[coldest]))
  if tree.is_freezing() { return :frost(direction) }
  if tree.margin() < danger_margin { :frost_near(direction) } else { :wait }
}

fn judge_hold(night: Night, living: [Int]) -> Advice {
  ahead =
    living.filter(i => angle_between(night.fan.heading, tree_bearings[i]) < half_width * 2 / 3)
  if ahead.all(i => night.trees[i].margin() > comfort_margin) {
    is_frost_aside =
      living.any(i => night.trees[i].is_freezing() and night.fan.draft(tree_bearings[i]) > 0)
    return if is_frost_aside { :off_target } else { :not_needed }
  }

  warmth = ahead.sum(i => night.columns[grid.plots[i].cell.index()].warmth_overhead())
  if warmth <= useful_warmth * ahead.size { :spent } else { :warming }
}

fn direction_of(bearing: Bearing) -> Direction { Direction.all[(bearing + 22) / 45 % 8] }

expect [0, 22, 23, 135, 337, 338].map(bearing => direction_of(bearing).name)
  == ["north", "north", "northeast", "southeast", "northwest", "north"]
