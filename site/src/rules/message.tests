import ./harvest { pick }
import ./orchard { Orchard, orchards }
import ./spring { Spring }
import ./weather { Weather }

// Plays a night out, and gives each message with the time at which it came up, in milliseconds.
fn watch(edit night: Night, holds: fn(Int) -> Bool) -> List<(Int, Advice)> {
  var message = Message(night)
  var messages: List<(Int, Advice)> = [(0, message.advice)]
  while not night.is_over() {
    shown = message.advice
    night.advance(holds(night.tick()))
    message.follow(night)
    if message.advice != shown { messages.push((50 * night.tick(), message.advice)) }
  }

  messages
}

fn between(messages: [(Int, Advice)], from: Int, to: Int) -> List<(Int, Advice)> {
  messages.filter(((time, _)) => from <= time <= to)
}

fn black_frost_in_full_bloom() -> List<(Int, Advice)> {
  var spring = Spring()
  var night = spring.dusk(orchards[4])
  _ = watch(edit night, _ => false)
  spring.finish(night)
  night = spring.dusk(orchards[4])
  watch(edit night, _ => false)
}

test "each message stays for two seconds, and those that come and go meanwhile are skipped" {
  var night = Night(orchards[4])
  messages = watch(edit night, _ => false)
  expect between(messages, 30_000, 45_000) == [
    (30_950, :frost(:east)), (32_950, :frost(:northwest)), (34_950, :frost(:east)),
    (36_950, :frost(:northeast)), (38_950, :frost(:south)), (40_950, :frost(:northeast)),
    (42_950, :frost(:south)), (45_000, :frost(:west)),
  ]
  expect messages.size == 23 and pick(night) == 1111
}

test "a message that still fits after two seconds gives way as soon as another does" {
  var night = Night(orchards[3])
  expect between(watch(edit night, _ => false), 43_600, 46_000)
    == [(43_600, :frost(:southwest)), (45_950, :frost(:northeast))]
}

test "advice that never flickered comes just when it fits" {
  var night = Night(orchards[0])
  expect watch(edit night, _ => false) == [
    (0, :wait), (12_000, :frost_near(:southeast)), (17_050, :frost(:southeast)),
    (50_050, :frost(:south)), (58_150, :frost(:southeast)), (67_100, :frost(:east)),
  ]
}

test "a hold's advice doesn't wait, and letting go starts a fresh two seconds" {
  var night = Night(orchards[4])
  expect between(watch(edit night, tick => 700 <= tick < 720), 34_000, 39_000) == [
    (34_950, :frost(:east)), (35_050, :warming), (35_300, :not_needed),
    (36_050, :frost(:northeast)), (38_050, :frost(:south)),
  ]
  expect pick(night) == 1143
}

test "in a spring, word that frost is close stays for two seconds too" {
  expect between(black_frost_in_full_bloom(), 16_000, 19_000)
    == [(16_550, :frost_near(:northwest)), (18_550, :frost_near(:west))]
}

test "a frost's start and its end don't wait, and each starts a fresh two seconds" {
  expect between(black_frost_in_full_bloom(), 33_000, 37_000) == [
    (33_250, :frost_near(:northwest)), (33_850, :frost(:northwest)),
    (34_950, :frost_near(:northwest)), (36_950, :frost_near(:southeast)),
  ]
}

test "a sudden frost, and the loss of the last blossom, are told at once" {
  weather = Weather { ..orchards[0].weather, forecast: [0.0] + List.filled(8, -250.0) }
  var night = Night(Orchard { ..orchards[0], weather })
  expect watch(edit night, _ => false)
    is [(0, :wait), (1050, :frost(_)), (3250, :frost(_)), (3300, :all_lost)]
}
