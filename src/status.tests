import random
import ./campaign { Stage }
import ./chart { Chart }
import ./drawn { place_of, text_of }
import ./headless { screen_after }
import ./night { Hours }

test "the tally counts each fate" {
  var night = Night.new(chart.parse("\n\n..c.H..ccO,,,,,,,ccc"), Hours { pursuit: 0, dawn: 9 }, 1)
  for _ in 0..3 { night.play(:walk(:east)) }
  expect text_of(tally(night)) == "hidden 2  loose 3  caught 1"
}

test "the moon is halfway over at midnight, and has set at dawn" {
  var night = Night.new(chart.parse("Hc,,,,,,,O"), Hours { pursuit: 8, dawn: 8 }, 1)
  for _ in 0..4 { night.play(:wait) }
  expect text_of(moon(night)) == "········☾········ dawn"
  for _ in 0..4 { night.play(:wait) }
  expect text_of(moon(night)) == "················☾ dawn"
}

test "it says when Apollo is tracking, and when he's in a dead end" {
  drawing = "\n\nH........#.c.O\n.#########.###\n.#########.###\n.#########.###\n...........###"
  var night = Night.new(chart.parse(drawing), Hours { pursuit: 0, dawn: 9 }, 1)
  night.play(:wait)
  expect pursuit(night).text == "Apollo is reading the tracks."
  night.play(:wait)
  expect pursuit(night).text == "Apollo hunts in a dead end."
}

test "it says to call a straggler just when a call would move it" (stage: Stage, seed: u64) {
  start = stage.begin(seed)
  var rng = random.new(seed)
  var cells = start.land.floor.keys().filter(cell => not start.cave.has(cell))
  rng.shuffle(edit cells)
  hermes = cells[0]

  // A cow that's beside him may be boxed in.
  for cow in cells.filter(cell => cell.distance_to(hermes) > 1).first_items(10) {
    var night = Night.new(
      Chart { land: start.land, hermes, cows: [cow], cave: start.cave },
      start.hours,
      seed,
    )
    (is_behind, says_to_call) = (night.has_straggler(), advice(night, "").text.contains("press c"))
    night.play(:call)
    expect says_to_call == (is_behind and night.herd.cows[0].at != cow)
  }
}

test "the status lines follow the night" {
  expect screen_after("").contains("hidden 0  loose 5  caught 0")
  expect screen_after("zz").contains("The herd trots forward.   Apollo sets out in 32.")
  expect screen_after(" ").contains("BACKWARD")
  expect screen_after(" {"d".repeat(16)}").contains("A cow is behind you.")
  expect screen_after("z".repeat(35)).contains("Apollo has caught a cow!")
}

test "it doesn't say to call a cow that's out of earshot" {
  screen = screen_after("?3ccccccdddddddwwwwwaswwwwwww")
  expect screen.contains("A cow is behind you") and not screen.contains("press c")
}

test "it says that Apollo runs after a glimpse, between losing sight of a cow and catching it" {
  (waits, line) = each(
    ("zz", "Apollo is reading the tracks."),
    ("zzz", "Apollo has seen the herd!"),
    ("zzzz", "Apollo runs after a glimpse."),
    ("zzzzz", "Apollo has caught a cow!"),
  )
  expect screen_after("?5waassswaaaaaazaaaaaadddddwdd{waits}").contains(line)
}

test "the line about a glimpse leaves the moon's track whole" {
  screen = screen_after("?4awwzwwzwwdddddddssssswdddddzzzzdddddddddddddd")

  // A cell is two columns wide, and the board is below the heading.
  expect place_of(screen, "☼A") == (28 * 2, 14 + 1)
  expect screen.contains("Apollo runs after a glimpse.  ···☾············· dawn")
}
