// What holds on all 99 nights. story.tests has more on the first five, and campaign.tests on the
// wilds.
import ./campaign { Stage }
import ./chart { Chart }
import ./drover
import ./grid { Heading }
import ./night { Action, Hours, Night }
import ./shape

// ## The setup

test "every map fits the screen, and all of it can be reached" {
  shape.expect_reachable(Stage.of(each(1..100)).begin(0))
}

test "every map is made of clearings that are joined only by passes with a straight lane" {
  shape.expect_straight_lanes(Stage.of(each(1..100)).begin(0).land)
}

test "no cow can leave a fork without treading where Apollo reads" {
  shape.expect_narrow_forks(Stage.of(each(1..100)).begin(0).land)
}

test "every night has its dawn after 200 beats" {
  expect Stage.of(each(1..100)).begin(0).hours.dawn == 200
}

// ## The rules in play

// Plays one action, and checks what changed against the brief's own words.
fn play_checked(edit night: Night, action: Action) {
  if night.is_over() { return }
  var prints = copy night.land.prints
  (cows, hermes, walked) = (night.herd.cows, night.hermes, night.apollo.journey.size)
  night.play(action)

  for index, cow in night.herd.cows {
    from = cows[index].at
    expect night.land.is_open(cow.at) and cow.at.distance_to(from) <= 1
    expect (cow.fate == :hidden) == night.cave.has(cow.at)
    if cow.fate != cows[index].fate and cow.fate == :reclaimed {
      expect cow.at.distance_to(night.apollo.at) <= 1
    }

    if cow.at != from {
      expect cow.at == from.step(cow.facing, if night.herd.gait == :trot { 1 } else { -1 })
      if night.land.ground_at(from) != :rock { prints[from] = cow.facing }
    }
  }

  expect night.land.prints == prints
  standing = night.herd.loose().map(cow => cow.at) + [night.hermes]
  expect Set.of(standing).size == standing.size
  expect night.land.is_open(night.hermes) and night.hermes.distance_to(hermes) <= 1
  expect night.apollo.journey[walked..].all(cell => night.land.is_open(cell))
}

test "the rules hold through each night that's played well" {
  stage = Stage.of(each(1..100))
  var night = stage.begin(7)
  while not night.is_over() {
    play_checked(edit night, drover.next_action(night, stage.good_plan()))
  }
}

// A stretch of a night: one key held down, or some good herding.
type Beats = Int where 1 <= it <= 25
type Spell = hold(Action, Beats) | drive(Beats)

test "the rules hold however a night is played" (stage: Stage, seed: u64, spells: List<Spell>) {
  set_time_limit(120s)
  var night = stage.begin(seed)
  for spell in spells {
    match spell {
      :hold(action, beats) => for _ in 0..beats { play_checked(edit night, action) }
      :drive(beats) => for _ in 0..beats {
        if not night.is_over() {
          play_checked(edit night, drover.next_action(night, stage.good_plan()))
        }
      }
    }
  }

  for _ in night.beat..200 { play_checked(edit night, :wait) }
  expect night.is_over()
}

test "wherever Hermes stands, calling gets a cow past him, unless he has it boxed in" {
  set_time_limit(120s)
  map = Stage.of(each(1..100)).begin(0)
  for hermes, _ in map.land.floor {
    for cow in Heading.all.map(heading => hermes.step(heading)) {
      exits = Heading.all.count(heading => map.land.is_open(cow.step(heading)))
      if not map.land.is_open(cow) or map.cave.has(cow) or exits == 1 { continue }
      lone = Chart { land: map.land, hermes, cows: [cow], cave: map.cave }
      var night = Night.new(lone, Hours { pursuit: 200, dawn: 200 }, 1)
      while not night.is_over()
          and night.to_cave.at(night.herd.cows[0].at) > night.to_cave.at(hermes) - 2 {
        night.play(:call)
        expect night.beat < 10
      }
    }
  }
}
