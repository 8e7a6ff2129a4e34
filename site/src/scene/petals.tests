import ../helpers { next_sunrise, spring_after }
import ../rules/orchard { orchards }

test "petals fall for tonight's losses, and not for those that a spring's dusk begins with" {
  spring = spring_after(1, orchards[0])
  var petals = Petals()
  petals.fall(Night(orchards[0]), 0.0)
  petals.fall(spring.dusk(orchards[0]), 0.0)
  expect petals.falling.is_empty()
  petals.fall(next_sunrise(spring, orchards[0]), 0.0)
  expect petals.falling.size == 74
}
