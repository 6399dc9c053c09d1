import random

const side = 8

test "the cows that run are just those near Hermes, and those joined to them by touching cows" (
  seed: u64,
) {
  var rng = random.new(seed)
  var cells = List.filled_by(side * side, i => Cell { x: i % side, y: i / side })
  field = Land.new(
    Map.of(cells, cell => (cell, if rng.chance(0.5) { Ground.sand } else { Ground.grass }))
  )
  rng.shuffle(edit cells)
  (hermes, cave, cows) = (cells[0], cells[1], cells[2..2 + rng.below(30)])
  (to_hermes, to_cave) = (field.distances_from([hermes]), field.distances_from([cave]))
  senses = Senses { hermes, apollo: none, to_hermes, to_cave, detour: none }

  var running = cows.filter(
    cow => cow.distance_to(hermes) <= if field.ground_at(cow) == :grass { 3 } else { 5 }
  )
  for _ in cows {
    running = cows.filter(cow => running.any(other => other.distance_to(cow) <= 1))
  }

  expect Set.of(Herd.new(cows, :east).movers(field, senses).map(index => cows[index]))
    == Set.of(running)
}
