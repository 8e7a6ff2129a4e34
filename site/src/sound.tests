import test_tabs { open_tab, wait }
import ./helpers { start_night }

data FakeSpeaker {}

FakeSpeaker is Speaker {
  fn hum(self, _level: Hum) {}
  fn ring(self, _frequency: F64, _loudness: F64) {}
}

with test_tabs, Speaker = FakeSpeaker {}

fn hums() -> List<Hum> { Speaker.hum.calls.map(call => call.args.level) }

test "the fan roars while it's held, and is silent before the night and in a pause" {
  tab = start_night()
  tab.key_down("space")
  tab.key_up("space")
  tab.click("Pause")
  expect hums() == [:silent, :turning, :blowing, :turning, :silent]
}

test "ice tinkles only once blossoms are dying, and M silences it" {
  set_time_limit(2m)
  tab = start_night("Dry Creek")
  wait(10s)
  expect Speaker.ring.calls.is_empty()
  wait(8s)
  tab.press("m")
  rung = Speaker.ring.calls.size
  wait(2s)
  expect rung > 0 and Speaker.ring.calls.size == rung and hums().last() == Hum.silent
}

test "the sunrise chime plays a note at a time, until M silences it" {
  set_time_limit(4m)
  (listened, notes) = each((500ms, 2), (2s, 5))
  tab = start_night()
  wait(72s + listened)
  tab.press("m")
  wait(2s)
  rung = Speaker.ring.calls.map(call => call.args.frequency)
  expect rung.filter(note => sunrise_notes.has(note)) == sunrise_notes[..notes]
}

test "the choice of silence outlasts a reload" {
  tab = open_tab("/")
  tab.click("Sound")
  tab.reload()
  tab.click("Start the night")
  expect tab.attribute("Sound", "aria-pressed") == "false" and hums().all(it => it == :silent)
}
