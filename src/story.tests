import /survey/seer
import /test/keys { win }
import ./campaign { Stage }
import ./drover { Plan }
import ./grid { Heading }
import ./headless { screen_after }
import ./night { Action }
import ./shape
import ./trail

test "every map fits the screen, and all of it can be reached" {
  shape.expect_reachable(Stage.of(each(1..100)).begin(0))
}

test "every night has its dawn after 200 beats" {
  expect Stage.of(each(1..100)).begin(0).hours.dawn == 200
}

test "the herd begins by facing the way out of the pasture" {
  facings = Chapter.all.map(chapter => chapter.begin(0).herd.cows[0].facing)
  expect facings == [:east, :east, :east, :north, :west]
}

test "every map is made of clearings that are joined only by passes with a straight lane" {
  shape.expect_straight_lanes(Stage.of(each(1..100)).begin(0).land)
}

test "no cow can leave a fork without treading where Apollo reads" {
  shape.expect_narrow_forks(Stage.of(each(1..100)).begin(0).land)
}

test "wherever Hermes stands, calling gets a cow past him, unless he has it boxed in" {
  set_time_limit(120s)
  map = Stage.of(each(1..100)).begin(0)
  for hermes, _ in map.land.floor {
    for cow in Heading.all.map(heading => hermes.step(heading)) {
      exits = Heading.all.count(heading => map.land.is_open(cow.step(heading)))
      if not map.land.is_open(cow) or map.cave.has(cow) or exits == 1 { continue }
      lone = chart.Chart { land: map.land, hermes, cows: [cow], cave: map.cave }
      var night = Night.new(lone, Hours { pursuit: dawn, dawn }, 1)
      while not night.is_over()
          and night.to_cave.at(night.herd.cows[0].at) > night.to_cave.at(hermes) - 2 {
        night.play(:call)
        expect night.beat < 10
      }
    }
  }
}

fn good_plan(chapter: Chapter) -> Plan { Stage.chapter(chapter).good_plan() }

// How many cows are hidden on each of several nights.
fn scores(chapter: Chapter, plan: Plan, gap: Int) -> List<Int> {
  List.filled_by(
    6,
    seed => Int(drover.play_out(chapter.begin(u64(seed)), plan, gap).herd.count(:hidden)),
  )
}

test "a player who follows the herd can win by turning it at the right forks, but not with one gait" {
  (chapter, gap) = (each(Chapter.all), each(1, 2))
  herd = chapter.begin(0).herd.cows.size
  (cunning, trotting, backing) = (
    scores(chapter, good_plan(chapter), gap),
    scores(chapter, :nowhere, gap),
    scores(chapter, :everywhere, gap),
  )
  expect cunning.count(hidden => hidden == herd) >= 3
  expect (trotting + backing).all(hidden => hidden < herd - 1)
  expect cunning.sum() > max(trotting.sum(), backing.sum())
}

// This holds for any player, since a cow takes at most one step in a beat.
test "if Apollo keeps to the road, he's at the cave before the last cow could be" {
  night = Stage.of(each(1..100)).begin(0)
  var clearing = night.apollo.at, steps = 0
  while night.to_cave.at(clearing) >= trail.spacing {
    clearing = trail.passes(night.land, clearing)
        .map(heading => clearing.step(heading, trail.spacing))
        .min_by(next => night.to_cave.at(next))
      else panic("every clearing has a pass")
    steps += trail.spacing
  }

  arrival = night.hours.pursuit + (steps + night.to_cave.at(clearing)).ceil_div(3)
  expect night.herd.cows.any(cow => night.to_cave.at(cow.at) > arrival)
}

test "a player who looks ahead can't hide the whole herd with one gait" {
  set_time_limit(120s)

  // A trot is the same for every seed.
  (is_backing, seed) = each((false, 1), (true, 1), (true, 2), (true, 3))
  var night = each(Chapter.all).begin(u64(seed))
  if is_backing { night.play(:turn_herd) }
  expect seer.best_count(night, 12) < night.herd.cows.size
}

test "nor can it hide a whole herd in the wilds at a trot" {
  set_time_limit(120s)
  night = Stage.of(each(6..100)).begin(1)
  expect seer.best_count(night, 12) < night.herd.cows.size
}

test "the player who looks ahead does hide a trotting herd when the head start is long enough" {
  set_time_limit(120s)
  night = Night.new(chart.parse(onchestus), Hours { pursuit: 56, dawn }, 1)
  expect seer.best_count(night, 12) == 6
}

table action_of(key: u8) -> Action {
  'w'  => :walk(:north)
  'd'  => :walk(:east)
  's'  => :walk(:south)
  'a'  => :walk(:west)
  'c'  => :call
  else => :wait
}

// The first is a plain race. The others send a cow the wrong way through a pass, to leave false
// prints without turning the herd.
const old_wins: List<(Chapter, Text)> = [
  (
    :onchestus,
    "ddddddddddddddddddddddddddddddddwzdddsssszsssaaaaaaasassaaaaaaaaassasssaaaaaaaaaaaad",
  ),
  (
    :onchestus,
    "ddddddddddddddddddddddddddddddddczdzsdsdssasaccsdccaaaaaasazassasaaaaawaaassssasaaaaaaaaaaaaad",
  ),
  (
    :pylos,
    "aaaadaawaasaaasssssddssdwssssssscscdazasaaaaaaawawwaawawaswwwaawawaaaaaaassssasssasaad",
  ),
  (:pylos, "aaaaawaazasaasssssdsdsdsssdsssascdazasaaaaadwaawawaaawawawwaawawaaaaaasassssssasaaad"),
]

test "keys that once hid a whole herd without turning it now lose a cow" {
  (chapter, keys) = each(old_wins)
  var night = chapter.begin(1)
  for key in keys.bytes { night.play(action_of(key)) }
  expect night.herd.count(:reclaimed) > 0
}

// A stretch of a night: one key held down, or some good herding.
type Beats = Int where 1 <= it <= 25
type Spell = hold(Action, Beats) | drive(Beats)

test "the rules hold however a night is played" (stage: Stage, seed: u64, spells: List<Spell>) {
  set_time_limit(120s)
  var night = stage.begin(seed)
  for spell in spells {
    match spell {
      :hold(action, beats) => for _ in 0..beats { play_checked(edit night, action) }
      :drive(beats) => for _ in 0..beats {
        if not night.is_over() {
          play_checked(edit night, drover.next_action(night, stage.good_plan()))
        }
      }
    }
  }

  for _ in night.beat..200 { play_checked(edit night, :wait) }
  expect night.is_over()
}

test "the rules hold through each night that's played well" {
  stage = Stage.of(each(1..100))
  var night = stage.begin(7)
  while not night.is_over() {
    play_checked(edit night, drover.next_action(night, stage.good_plan()))
  }
}

// Plays one action, and checks what changed against the brief's own words.
fn play_checked(edit night: Night, action: Action) {
  if night.is_over() { return }
  var prints = copy night.land.prints
  (cows, hermes, walked) = (night.herd.cows, night.hermes, night.apollo.journey.size)
  night.play(action)

  for index, cow in night.herd.cows {
    from = cows[index].at
    expect night.land.is_open(cow.at) and cow.at.distance_to(from) <= 1
    expect (cow.fate == :hidden) == night.cave.has(cow.at)
    if cow.fate != cows[index].fate and cow.fate == :reclaimed {
      expect cow.at.distance_to(night.apollo.at) <= 1
    }

    if cow.at != from {
      expect cow.at == from.step(cow.facing, if night.herd.gait == :trot { 1 } else { -1 })
      if night.land.ground_at(from) != :rock { prints[from] = cow.facing }
    }
  }

  expect night.land.prints == prints
  standing = night.herd.loose().map(cow => cow.at) + [night.hermes]
  expect Set.of(standing).size == standing.size
  expect night.land.is_open(night.hermes) and night.hermes.distance_to(hermes) <= 1
  expect night.apollo.journey[walked..].all(cell => night.land.is_open(cell))
}

test "a false trail left at a trot can win a night on which the herd is never turned" {
  expect screen_after(win).contains("You hid 5 of 5 cattle.")
}
