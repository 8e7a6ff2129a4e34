import ./helpers { next_sunrise, spring_after }
import ./rules/orchard { orchards }

test "of two nights from the same dusk only the first counts, and it counts once" {
  var springs = Springs {}
  at_dusk = springs.of("Twin Bowls")
  idle = next_sunrise(at_dusk, orchards[1])
  expect springs.finish(at_dusk, idle)
  expect not springs.finish(at_dusk, next_sunrise(at_dusk, orchards[1], is_in_rhythm: true))
  expect not springs.finish(at_dusk, idle)
  expect (springs.of("Twin Bowls").growth(), springs.of("Twin Bowls").blossoms())
    == (:full_bloom, 1635)
  expect springs.of("Home Hollow") == Spring()
}

test "a night doesn't count once its spring was started over, even if that's been played alike" {
  var springs = Springs {}
  for _ in 0..2 {
    at_dusk = springs.of("Home Hollow")
    night = next_sunrise(at_dusk, orchards[0])
    var others = copy springs
    others.start_over("Home Hollow")
    while others.of("Home Hollow").growth() != at_dusk.growth() {
      again = others.of("Home Hollow")
      expect others.finish(again, next_sunrise(again, orchards[0]))
    }

    expect others.of("Home Hollow").doses == at_dusk.doses and not others.finish(at_dusk, night)
    expect springs.finish(at_dusk, night)
  }
}

test "a spring that can't be read is dropped, and the others are read back exactly" {
  var springs = Springs {}
  springs.by_orchard["Twin Bowls"] = spring_after(2, orchards[1], is_in_rhythm: true)
  home = json.encode(spring_after(1, orchards[0]))
  night = json.encode(List.filled(1440, false))
  with_home = json.encode(springs).replace(`{"Twin Bowls"`, `{"Home Hollow":?,"Twin Bowls"`)
  expect read_springs(with_home.replace("?", home))?.of("Home Hollow").blossoms() == 1870

  for damaged in [
    "7",
    "null",
    home.replace(`"doses":[`, `"doses":[0,`),
    home.replace(`"doses":[0,`, `"doses":[-1,`),
    home.replace(`"doses":[0,`, `"doses":[9000000000000000,`),
    home.replace("[[false,", "[["),
    home.replace(night, ""),
    home.replace(night, "{night},{night},{night}"),
  ] {
    expect read_springs(with_home.replace("?", damaged)) == springs
  }

  expect ["", "[]", "\{}", with_home].all(text => read_springs(text) is none)
}
