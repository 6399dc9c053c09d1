import random
import ./campaign { Stage }
import ./drover
import ./first_night { first_fork }
import ./lure
import ./story { Chapter }

test "the sign at a fork follows a trot, and points away from a backward walk" {
  (plan, expected) =
    each((drover.Plan.nowhere, Heading.south), (drover.Plan.at_forks([first_fork]), Heading.north))
  var night = Chapter.pieria.begin(1)
  while not night.is_pursued() { night.play(drover.next_action(night, plan)) }
  expect choices(night.apollo, night.land).get(first_fork) == expected

  // He then really goes that way.
  for _ in 0..5 { night.play(drover.next_action(night, plan)) }
  expect night.apollo.journey[10..12] == [first_fork, first_fork.step(expected)]
}

test "before he sets out, every fork of a map with no loop has a sign" {
  night = Chapter.pieria.begin(1)
  expect Set.of(choices(night.apollo, night.land).keys()) == Set.of(trail.forks(night.land))
}

test "the sign at a four-way fork shows his first choice, and then his second" {
  fork = Cell { x: 17, y: 12 }
  night = Chapter.onchestus.begin(1)
  var apollo = night.apollo
  expect trail.passes(night.land, fork).size == 4
  expect choices(apollo, night.land).get(fork) == Heading.north
  while apollo.at != fork.step(:north) { apollo.step(night.land, none) }
  expect choices(apollo, night.land).get(fork) == Heading.south
}

// Checks every sign against the step that he next takes out of its fork, as he ends his search.
fn expect_true_signs(take apollo: Apollo, land: Land) {
  var signs = choices(apollo, land), passed = Set<Cell>()
  while not apollo.has_run_out(land) {
    (from, new_ways) =
      (apollo.at, Heading.all.count(way => apollo.is_new_way(land, apollo.at, way)))
    is_choosing = apollo.is_choosing()
    apollo.step(land, none)
    if from != trail.clearing_of(from) or passed.has(from) { continue }
    _ = passed.add(from)
    expect signs.has(from) == (is_choosing and new_ways > 1)
    if signs.swap_remove(from) is some(way) { expect apollo.at == from.step(way) }
  }

  expect signs.is_empty()
}

test "whatever the prints, each sign shows the way he goes" (
  stage: Stage,
  seed: u64,
  head_start: u8,
) {
  night = stage.begin(seed)
  var land = copy night.land, apollo = night.apollo, rng = random.new(seed)
  for cell, _ in night.land.floor {
    if rng.chance(0.7) { land.stamp(cell, Heading.all[rng.below(4)]) }
  }

  for _ in 0..head_start { apollo.step(land, none) }
  expect_true_signs(apollo, land)
}

test "wherever he last saw a cow, each sign shows the way he goes" (stage: Stage, seed: u64) {
  night = stage.begin(seed)
  var land = copy night.land, apollo = night.apollo, rng = random.new(seed)
  for cell, _ in night.land.floor { land.stamp(cell, Heading.all[rng.below(4)]) }
  for _ in 0..10 {
    for _ in 0..rng.below(30) { apollo.step(land, none) }
    lure.show_cow(edit apollo, land, edit rng)
    expect_true_signs(apollo, land)
  }
}

test "no sign points another way at a fork that he'll run across to where he saw a cow" {
  night = Chapter.pieria.begin(1)
  var apollo = night.apollo
  for _ in 0..8 { apollo.step(night.land, none) }
  apollo.step(night.land, first_fork.step(:south, 3))
  signs = choices(apollo, night.land)
  for _ in 0..2 { apollo.step(night.land, none) }
  expect apollo.journey[10..] == [first_fork, first_fork.step(:south)]
  expect not signs.has(first_fork)
}

test "a fork that he'll run across has no sign, even if he'll have a choice when he's back" {
  fork = Cell { x: 17, y: 12 }
  night = Chapter.onchestus.begin(1)
  var apollo = night.apollo
  while apollo.at != fork.step(:east, 2) { apollo.step(night.land, none) }
  apollo.step(night.land, fork.step(:west, 3))
  expect not choices(apollo, night.land).has(fork)
}
