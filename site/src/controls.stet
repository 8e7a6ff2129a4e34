// The ways to hold the fan, and to pause.
import icons { Icon }
import notices { Notices }
import widgets/dialog
import widgets/shortcuts
import ./game
import ./sound

type Command = pause | mute

const commands = [
  shortcuts.Command { id: Command.pause, label: "Pause or resume", keys: "p" },
  shortcuts.Command { id: Command.mute, label: "Sound on or off", keys: "m" },
]

var listener = shortcuts.Listener()

// All night, Space is the fan's button wherever the focus is.
pub fn press_key(event: KeyEvent) {
  if game.phase == :night and event.key == " " {
    event.prevent_default()
    game.hold(:key(event.key))
  } else if event.repeat {
    // The browser would press a button, or close a menu, that has come up since the key went down.
    if event.key is " " | "Escape" { event.prevent_default() }
  } else if game.phase == :night and event.key == "Escape" {
    // Otherwise the same press would close the menu that it opens.
    event.prevent_default()
    game.pause()
  } else {
    run_shortcut(event)
  }
}

fn run_shortcut(event: KeyEvent) {
  command = @listener.press(event, commands) else return
  match command {
    :pause => if game.phase == :paused { game.resume() } else { game.pause() }
    :mute => sound.toggle()
  }
}

pub fn release_key(event: KeyEvent) {
  // Some browsers click the focused button when Space comes up.
  if game.phase == :night and event.key == " " { event.prevent_default() }
  game.let_go(:key(event.key))
}

// Pressing anywhere in this holds the fan. Listening for moves makes it follow the pointer, so that
// it hears a release that happens outside it.
pub view HoldArea(children: view(), ...div) {
  <div
    ...
    role="presentation"
    on.pointerdown={if event.button == 0 { game.hold(:pointer(event.id)) }}
    on.pointermove={}
    on.pointerup={game.let_go(:pointer(event.id))}
    on.pointercancel={game.let_go(:pointer(event.id))}
    on.contextmenu={if game.phase == :night { event.prevent_default() }}
  >
    children()
  </div>
}

pub view Buttons() {
  <div class="buttons">
    <HoldArea class="hold">
      <button
        id="hold"
        class="primary"
        autofocus
        aria-pressed={game.is_held}
        on.keydown.enter.prevent={game.hold(:key("Enter"))}
      >
        <Icon name={icons.fan}/>
        "Hold to blow"
      </button>
    </HoldArea>
    <button class="icon" aria-label="Pause" on.click={game.pause()}>
      <Icon name={icons.pause}/>
    </button>
    <sound.Switch/>
  </div>
}

pub view PauseMenu() {
  <dialog.Dialog
    class="pause"
    aria-label="Paused"
    on.close={game.resume()}
    on.keydown={press_key(event)}
  >
    <h2>"Paused"</h2>
    // M can fail to save while this is open, and the page's own place for notices is then behind
    // it.
    <Notices status class="notices"/>
    <p>"The frost will wait for you."</p>
    <button class="primary" autofocus on.click={game.resume()}>"Resume"</button>
    <button on.click={game.start()}>"Start this night over"</button>
    <button on.click={game.go_to_dusk()}>"Choose a night"</button>
    <shortcuts.Sheet commands={commands}/>
  </dialog.Dialog>
}
