import notices { Notices }
import widgets/dialog
import ./controls { HoldArea, PauseMenu }
import ./dusk { Dusk }
import ./game
import ./report { Report }
import ./speaker { Speaker, WebSpeaker }
import ./springs
import ./stage { Stage }
import ./sunrise { Sunrise }
import ./watch { Watch }

with Speaker = WebSpeaker {}

// A spring is only dropped once the player has agreed.
claim before springs.start_over(_) { dialog.confirm returned true }

view Page() {
  <main
    class="game dark at-{game.phase.name}"
    on.keydown={controls.press_key(event)}
    on.keyup={controls.release_key(event)}
  >
    <div class="notices"><Notices/><Notices status/></div>
    <section class="panel">
      if game.night.is_over() {
        <Sunrise/>
      } else if game.phase == :dusk {
        <Dusk/>
      } else {
        <Watch/>
      }
    </section>
    <HoldArea class="stage" on.click={if game.phase == :dusk { game.start() }}>
      <Stage/>
    </HoldArea>
    if game.phase == :morning and game.outcome != :uncounted { <Report/> }
    if game.phase == :paused { <PauseMenu/> }
    <dialog.ConfirmDialog/>
  </main>
}
