// The state of the game, and the clock that drives it.
import ./rules/night { Night }
import ./rules/orchard { Orchard, orchards }

// A night takes 72 seconds to play.
const tick_milliseconds = 50.0

pub type Phase = dusk | night | paused | morning

// Something that's holding the button down. The fan is held until they've all let go.
pub type Grip = key(Text) | pointer(Int)

pub var phase = Phase.dusk
pub var night = Night(orchards[0])
var grips = Set<Grip>()

pub live is_held = not @grips.is_empty()

pub fn choose(orchard: Orchard) {
  @night = Night(orchard)
  enter(:dusk)
}

pub fn start() {
  if @night.tick() > 0 { @night = Night(@night.orchard) }
  enter(:night)
}

pub fn pause() {
  if @phase == :night { enter(:paused) }
}

pub fn resume() {
  if @phase == :paused { enter(:night) }
}

// A release may never be heard once the controls have changed, so each phase starts with none held.
fn enter(next: Phase) {
  @phase = next
  @grips = Set<Grip>()
}

pub fn hold(grip: Grip) {
  if @phase == :night { @grips.add(grip) }
}

pub fn let_go(grip: Grip) { @grips.swap_remove(grip) }

task pass_the_night {
  run while @phase == :night

  var last_frame = await Window.next_frame(), owed = 0.0
  while not @night.is_over() {
    now = await Window.next_frame()

    // A stall slows the night down, so that it doesn't cost the player blossoms.
    owed += min(now - last_frame, 250.0)
    last_frame = now
    while owed >= tick_milliseconds {
      owed -= tick_milliseconds
      @night.advance(@is_held)
    }
  }

  enter(:morning)
}

task pause_when_away {
  loop {
    await Window.wait_for(["blur"])
    pause()
  }
}
