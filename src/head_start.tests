// No night's head start is so long that the herd can simply outrun Apollo. story.tests and
// campaign.tests have the player who follows the herd, and wins by turning it.
import /survey/seer
import ./campaign { Stage }
import ./chart
import ./night { Action, Hours, Night }
import ./story { Chapter }
import ./trail

// This holds for any player, since a cow takes at most one step in a beat.
test "if Apollo keeps to the road, he's at the cave before the last cow could be" {
  night = Stage.of(each(1..100)).begin(0)
  var clearing = night.apollo.at, steps = 0
  while night.to_cave.at(clearing) >= trail.spacing {
    clearing = trail.passes(night.land, clearing)
        .map(heading => clearing.step(heading, trail.spacing))
        .min_by(next => night.to_cave.at(next))
      else panic("every clearing has a pass")
    steps += trail.spacing
  }

  arrival = night.hours.pursuit + (steps + night.to_cave.at(clearing)).ceil_div(3)
  expect night.herd.cows.any(cow => night.to_cave.at(cow.at) > arrival)
}

test "in the story, a player who looks ahead can't hide the whole herd with one gait" {
  set_time_limit(120s)

  // A trot is the same for every seed.
  (is_backing, seed) = each((false, 1), (true, 1), (true, 2), (true, 3))
  var night = each(Chapter.all).begin(u64(seed))
  if is_backing { night.play(:turn_herd) }
  expect seer.best_count(night, 12) < night.herd.cows.size
}

test "in the wilds, a player who looks ahead can't hide the whole herd at a trot" {
  set_time_limit(120s)
  night = Stage.of(each(6..100)).begin(1)
  expect seer.best_count(night, 12) < night.herd.cows.size
}

const onchestus: [u8] = embed "maps/onchestus.txt"

test "the player who looks ahead does hide a trotting herd when the head start is long enough" {
  set_time_limit(120s)
  night = Night.new(chart.parse(onchestus), Hours { pursuit: 56, dawn: 200 }, 1)
  expect seer.best_count(night, 12) == 6
}

table action_of(key: u8) -> Action {
  'w'  => :walk(:north)
  'd'  => :walk(:east)
  's'  => :walk(:south)
  'a'  => :walk(:west)
  'c'  => :call
  else => :wait
}

// These guard the head starts of nights 2 and 5. With 56 and 33 beats, each hid the whole herd
// without turning it. The first is a plain race, and the others send a cow the wrong way through a
// pass, to leave false prints.
const unturned_drives: List<(Chapter, Text)> = [
  (
    :onchestus,
    "ddddddddddddddddddddddddddddddddwzdddsssszsssaaaaaaasassaaaaaaaaassasssaaaaaaaaaaaad",
  ),
  (
    :onchestus,
    "ddddddddddddddddddddddddddddddddczdzsdsdssasaccsdccaaaaaasazassasaaaaawaaassssasaaaaaaaaaaaaad",
  ),
  (
    :pylos,
    "aaaadaawaasaaasssssddssdwssssssscscdazasaaaaaaawawwaawawaswwwaawawaaaaaaassssasssasaad",
  ),
  (:pylos, "aaaaawaazasaasssssdsdsdsssdsssascdazasaaaaadwaawawaaawawawwaawawaaaaaasassssssasaaad"),
]

test "the head starts of nights 2 and 5 are too short for these drives, which never turn the herd" {
  (chapter, keys) = each(unturned_drives)
  var night = chapter.begin(1)
  for key in keys.bytes { night.play(action_of(key)) }
  expect night.herd.count(:reclaimed) > 0
}
