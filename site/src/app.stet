import ./controls { HoldArea, PauseMenu }
import ./dusk { Dusk }
import ./game
import ./stage { Stage }
import ./watch { Watch }

view Page() {
  <main
    class="game dark at-{game.phase.name}"
    on.keydown={controls.press_key(event)}
    on.keyup={controls.release_key(event)}
  >
    <section class="panel">
      match game.phase {
        :dusk => <Dusk/>
        :night | :paused | :morning => <Watch/>
      }
    </section>
    <HoldArea class="stage"><Stage/></HoldArea>
    if game.phase == :paused { <PauseMenu/> }
  </main>
}
