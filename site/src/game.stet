// The state of the game, and the clock that drives it.
import ./records
import ./rules/harvest { Harvest, pick }
import ./rules/night { Night }
import ./rules/orchard { Orchard, orchards }

// A night takes 72 seconds to play.
const tick_milliseconds = 50.0

const ripening_milliseconds = 4500.0

pub type Phase = dusk | night | paused | ripening | morning

// Something that's holding the button down. The fan is held until they've all let go.
pub type Grip = key(Text) | pointer(Int)

pub var phase = Phase.dusk
pub var night = Night(orchards[0])

// The same night with nobody touching the fan, to compare with at sunrise.
pub var left_alone = Night(orchards[0])

var grips = Set<Grip>()

// This runs from 0 at sunrise to 1 when the peaches are ripe.
pub var ripeness = 0.0
pub var is_new_best = false

pub live harvest: Harvest? = pick(@night)
pub live is_held = not @grips.is_empty()

pub fn choose(orchard: Orchard) {
  @night = Night(orchard)
  @left_alone = @night
  @ripeness = 0.0
  enter(:dusk)
}

pub fn start() {
  if @night.tick() > 0 { choose(@night.orchard) }
  enter(:night)
}

pub fn pause() {
  if @phase == :night { enter(:paused) }
}

pub fn resume() {
  if @phase == :paused { enter(:night) }
}

// A release may never be heard once the controls have changed, so each phase starts with none held.
fn enter(next: Phase) {
  @phase = next
  @grips = Set<Grip>()
}

pub fn hold(grip: Grip) {
  if @phase == :night { @grips.add(grip) }
}

pub fn let_go(grip: Grip) { @grips.swap_remove(grip) }

task pass_the_night {
  run while @phase == :night

  var last_frame = await Window.next_frame(), owed = 0.0
  while not @night.is_over() {
    now = await Window.next_frame()

    // A stall slows the night down, so that it doesn't cost the player blossoms.
    owed += min(now - last_frame, 250.0)
    last_frame = now
    while owed >= tick_milliseconds {
      owed -= tick_milliseconds
      @night.advance(@is_held)
      @left_alone.advance(false)
    }
  }

  if @harvest is some(harvest) {
    @is_new_best = records.add(@night.orchard.name, harvest.peaches)
  }

  enter(:ripening)
}

task ripen {
  run while @phase == :ripening

  sunrise = await Window.next_frame()
  while @ripeness < 1.0 {
    now = await Window.next_frame()
    @ripeness = min((now - sunrise) / ripening_milliseconds, 1.0)
  }

  enter(:morning)
}

task pause_when_away {
  loop {
    await Window.wait_for(["blur", "visibilitychange"])
    pause()
  }
}
