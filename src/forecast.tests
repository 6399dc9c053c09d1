import ./drover
import ./story { Chapter }

const first_fork = Cell { x: 12, y: 7 }

test "the sign at a fork follows a trot, and points away from a backward walk" {
  (plan, expected) =
    each((drover.Plan.nowhere, Heading.south), (drover.Plan.at_forks([first_fork]), Heading.north))
  var night = Chapter.pieria.begin(1)
  while not night.is_pursued() { night.play(drover.next_action(night, plan)) }
  expect choices(night.apollo, night.land).get(first_fork) == expected

  // He then really goes that way.
  for _ in 0..5 { night.play(drover.next_action(night, plan)) }
  expect night.apollo.journey[10..12] == [first_fork, first_fork.step(expected)]
}

test "before he sets out, every fork of a map with no loop has a sign" {
  night = Chapter.pieria.begin(1)
  expect Set.of(choices(night.apollo, night.land).keys()) == Set.of(trail.forks(night.land))
}
