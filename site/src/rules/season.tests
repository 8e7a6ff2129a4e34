import ../helpers { in_rhythm, next_sunrise, night_after, spring_after }
import ./orchard { orchards }

fn play_in_rhythm(edit season: Season) {
  while not season.tonight().played.is_over() {
    season.advance(in_rhythm(season.tonight().played.tick()))
  }
}

test "a single night is compared with the same night left alone" {
  var season = Season.one_night(orchards[2])
  for tick in 0..60 { season.advance(tick >= 20) }
  expect season.spring is none
    and season.nights == [
      Comparison {
        played: night_after(orchards[2], [(1, false), (2, true)]),
        left_alone: night_after(orchards[2], [(3, false)]),
      },
    ]
}

test "each night of a spring so far is compared with that of a spring in which nobody held" {
  (orchard, done) = (orchards[1], each(0..3))
  spring = spring_after(done, orchard, is_in_rhythm: true)
  var season = Season.whole_spring(orchard, spring)
  play_in_rhythm(edit season)
  expect season.spring == spring
    and season.nights == List.filled_by(done + 1, i => Comparison {
      played: next_sunrise(
        spring_after(i, orchard, is_in_rhythm: true),
        orchard,
        is_in_rhythm: true,
      ),
      left_alone: next_sunrise(spring_after(i, orchard), orchard),
    })
}
