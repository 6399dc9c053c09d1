import ./chart
import ./drover
import ./night { Hours }
import ./story { Chapter }

fn text_of(runs: [Run]) -> Text { runs.map(run => run.text).join("") }

fn fooled_once() -> Night {
  drover.play_out(Chapter.pieria.begin(1), :at_forks([Cell { x: 12, y: 7 }]))
}

fn map_of(night: Night, count: Size) -> Text {
  var frame = Frame.new((board.columns, board.rows))
  draw_map(edit frame, night, count)
  frame.text()
}

test "the map marks his wrong turn and both of the dead ends that it led to" {
  night = fooled_once()
  map = map_of(night, night.apollo.journey.size)
  expect map.count("1") == 1 and map.count("??") == 2 and map.count("☼A") == 1
  expect map.lines()[2].contains("??━━━━━━━━━━━━━━━━━━┳━━━━━━━━━┓")
  expect text_of(journey_line(night)).ends_with("55 of them astray, after 1 wrong turn.")
  expect text_of(count_line(night)).starts_with("You hid 5 of 5 cattle. \"Cattle?")
}

test "a map that's partly traced stops where he had got to" {
  map = map_of(fooled_once(), 4)
  expect map.contains("╺━━━━━☼A") and not map.contains("??") and not map.contains("1")
}

test "cows that are still out at dawn are counted apart" {
  var night = Night.new(chart.parse("Hc,,,,,,,O"), Hours { pursuit: 1, dawn: 1 }, 1)
  night.play(:wait)
  expect text_of(count_line(night)) == "You hid 0 of 1 cattle. Dawn found 1 in the open."
}
