import random
import ./campaign { Stage }
import ./chart { Chart }
import ./drawn { text_of }
import ./night { Hours }

test "the tally counts each fate" {
  var night = Night.new(chart.parse("\n\n..c.H..ccO,,,,,,,ccc"), Hours { pursuit: 0, dawn: 9 }, 1)
  for _ in 0..3 { night.play(:walk(:east)) }
  expect text_of(tally(night)) == "hidden 2  loose 3  caught 1"
}

test "the moon is halfway over at midnight, and has set at dawn" {
  var night = Night.new(chart.parse("Hc,,,,,,,O"), Hours { pursuit: 8, dawn: 8 }, 1)
  for _ in 0..4 { night.play(:wait) }
  expect text_of(moon(night)) == "········☾········ dawn"
  for _ in 0..4 { night.play(:wait) }
  expect text_of(moon(night)) == "················☾ dawn"
}

test "it says when Apollo is tracking, and when he's in a dead end" {
  drawing = "\n\nH........#.c.O\n.#########.###\n.#########.###\n.#########.###\n...........###"
  var night = Night.new(chart.parse(drawing), Hours { pursuit: 0, dawn: 9 }, 1)
  night.play(:wait)
  expect pursuit(night).text == "Apollo is reading the tracks."
  night.play(:wait)
  expect pursuit(night).text == "Apollo hunts in a dead end."
}

test "it says to call a straggler just when a call would move it" (stage: Stage, seed: u64) {
  start = stage.begin(seed)
  var rng = random.new(seed)
  var cells = start.land.floor.keys().filter(cell => not start.cave.has(cell))
  rng.shuffle(edit cells)
  hermes = cells[0]

  // A cow that's beside him may be boxed in.
  for cow in cells.filter(cell => cell.distance_to(hermes) > 1).first_items(10) {
    var night = Night.new(
      Chart { land: start.land, hermes, cows: [cow], cave: start.cave },
      start.hours,
      seed,
    )
    (is_behind, says_to_call) = (night.has_straggler(), advice(night, "").text.contains("press c"))
    night.play(:call)
    expect says_to_call == (is_behind and night.herd.cows[0].at != cow)
  }
}
