// The state of the game, and the clock that drives it.
import storage
import ./records
import ./rules/harvest { pick }
import ./rules/message { Message }
import ./rules/orchard { Mode, Orchard, orchards }
import ./rules/season { Season }
import ./rules/weather { Growth }
import ./springs

// A night takes 72 seconds to play.
const tick_milliseconds = 50.0

const ripening_milliseconds = 4500.0

pub type Phase = dusk | night | paused | ripening | morning

// Something that's holding the button down. The fan is held until they've all let go.
pub type Grip = key(Text) | pointer(Int)

// What a night has come to. It's undecided until sunrise, and uncounted if the saved spring has
// changed since dusk. A spring's first two nights leave blossoms, and any other brings a harvest.
pub type Outcome =
  | undecided
  | uncounted
  | blossoms(Growth)
  | harvest(peaches: Int, is_new_best: Bool)

pub var phase = Phase.dusk
pub var season = Season.one_night(orchards[0])
pub live night = @season.tonight().played
pub var message = Message(@night)
pub var outcome = Outcome.undecided

// The orchard whose spring this tab is showing, if any, for a reload to come back to.
live open_spring = storage.slot("open-spring", "", area: :session, shows_notice: false)

var grips = Set<Grip>()

// This runs from 0 at sunrise to 1 in full day, when any peaches are ripe.
pub var ripeness = 0.0

pub live mode: Mode = if @season.spring is none { :one_night } else { :whole_spring }
pub live goals = @night.orchard.goals_for(@mode)
pub live is_held = not @grips.is_empty()

// Whether what's left on the trees is shown as peaches, and not as blossoms.
pub live has_harvest = @outcome is :harvest(_, _)

pub fn choose(orchard: Orchard, mode: Mode) {
  if mode == :one_night {
    @season = Season.one_night(orchard)
  } else {
    springs.read_again()
    @season = Season.whole_spring(orchard, springs.of(orchard.name))
  }

  @open_spring.set(if mode == :one_night { "" } else { @night.orchard.name })
  @message = Message(@night)
  @outcome = :undecided
  @ripeness = 0.0
  enter(:dusk)
}

// In a spring, that's the dusk of whichever night is saved.
pub fn go_to_dusk() { choose(@night.orchard, @mode) }

fn is_spring_stale() -> Bool {
  @season.spring is some(spring) and spring != springs.of(@night.orchard.name)
}

pub fn start() {
  // A night that's already known not to count isn't worth playing.
  springs.read_again()
  if is_spring_stale() { return go_to_dusk() }
  if @night.tick() > 0 { go_to_dusk() }
  enter(:night)
}

task come_back_to_the_spring {
  if orchards.first_where(it => it.name == @open_spring.value) is some(orchard) {
    choose(orchard, :whole_spring)
  }
}

// The saved spring changes when it's started over, when another tab plays it, and when what a crash
// took comes back.
task follow_the_saved_spring {
  run while @phase == :dusk and is_spring_stale()

  go_to_dusk()
}

pub fn pause() {
  if @phase == :night { enter(:paused) }
}

pub fn resume() {
  if @phase == :paused { enter(:night) }
}

// A release may never be heard once the controls have changed, so each phase starts with none held.
fn enter(next: Phase) {
  @phase = next
  @grips = Set<Grip>()
}

pub fn hold(grip: Grip) {
  if @phase == :night { @grips.add(grip) }
}

pub fn let_go(grip: Grip) { @grips.swap_remove(grip) }

task pass_the_night {
  run while @phase == :night

  var last_frame = await Window.next_frame(), owed = 0.0
  while not @night.is_over() {
    now = await Window.next_frame()

    // A stall slows the night down, so that it doesn't cost the player blossoms.
    owed += min(now - last_frame, 250.0)
    last_frame = now
    while owed >= tick_milliseconds {
      owed -= tick_milliseconds
      @season.advance(@is_held)
      @message.follow(@night)
    }
  }

  @outcome = record_the_night()
  enter(:ripening)
}

fn record_the_night() -> Outcome {
  if @season.spring is some(at_dusk) and not springs.finish(at_dusk, @night) { return :uncounted }
  if pick(@night) is some(peaches) {
    is_new_best = records.add(@night.orchard.name, @mode, peaches)
    return :harvest(peaches, is_new_best)
  }

  :blossoms(@night.growth else panic("a single night ends in a harvest"))
}

task ripen {
  run while @phase == :ripening

  sunrise = await Window.next_frame()
  while @ripeness < 1.0 {
    now = await Window.next_frame()
    @ripeness = min((now - sunrise) / ripening_milliseconds, 1.0)
  }

  enter(:morning)
}

task pause_when_away {
  loop {
    await Window.wait_for(["blur", "visibilitychange"])
    pause()
  }
}
