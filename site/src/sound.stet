// When the page makes a sound, and the switch that silences it.
import icons { Icon }
import storage
import ./game
import ./speaker { Hum, Speaker }

const ice_notes = [1568.0, 2093.0, 1760.0, 2637.0, 2349.3]
const sunrise_notes = [392.0, 523.3, 659.3, 784.0, 1046.5]

live is_muted = storage.slot("muted", false)

live hum: Hum = if @is_muted.value or game.phase != :night {
  :silent
} else if game.is_held {
  :blowing
} else {
  :turning
}

pub fn toggle() { @is_muted.set(not @is_muted.value) }

task run_the_engine {
  restart on @hum

  Speaker.hum(@hum)
}

// Ice tinkles while blossoms are dying.
task tinkle {
  run while @hum != :silent

  loop {
    before = game.night.blossoms()
    await sleep(400ms)
    after = game.night.blossoms()
    if after < before { Speaker.ring(ice_notes[after % ice_notes.size], 0.02) }
  }
}

task greet_the_sun {
  run while game.phase == :ripening

  for note in sunrise_notes {
    if @is_muted.value { return }
    Speaker.ring(note, 0.07)
    await sleep(350ms)
  }
}

pub view Switch() {
  <button class="icon" aria-label="Sound" aria-pressed={not @is_muted.value} on.click={toggle()}>
    <Icon name={if @is_muted.value { icons.volume_x } else { icons.volume_2 }}/>
  </button>
}
