import ./campaign { Stage }
import ./chart
import ./drawn { text_of }
import ./drover
import ./first_night { fooled_once }
import ./night { Hours }

fn map_of(night: Night, count: Size) -> Text {
  var frame = Frame.new((board.columns, board.rows))
  draw_map(edit frame, night, count)
  frame.text()
}

test "the map marks his wrong turn and both of the dead ends that it led to" {
  night = fooled_once()
  map = map_of(night, night.apollo.journey.size)
  expect map.count("1") == 1 and map.count("??") == 2 and map.count("☼A") == 1
  expect map.lines()[2].contains("??━━━━━━━━━━━━━━━━━━┳━━━━━━━━━┓")
  expect text_of(journey_line(night)).ends_with("55 of them astray, after 1 wrong turn.")
  expect text_of(count_line(night)).starts_with("You hid 5 of 5 cattle. \"Cattle?")
}

test "the map doesn't mark the lit cells" {
  night = fooled_once()
  expect not map_of(night, night.apollo.journey.size).contains(":")
}

test "a map that's partly traced stops where he had got to" {
  map = map_of(fooled_once(), 4)
  expect map.contains("╺━━━━━☼A") and not map.contains("??") and not map.contains("1")
}

test "cows that are still out at dawn are counted apart" {
  var night = Night.new(chart.parse("Hc,,,,,,,O"), Hours { pursuit: 1, dawn: 1 }, 1)
  night.play(:wait)
  expect text_of(count_line(night)) == "You hid 0 of 1 cattle. Dawn found 1 in the open."
}

// The pieces of line that have an arm on this side.
table reaching(heading: Heading) -> Str {
  :north => "╹┃┗┛┣┫┻╋"
  :east  => "╺━┗┏┣┳┻╋"
  :south => "╻┃┏┓┣┫┳╋"
  :west  => "╸━┛┓┫┳┻╋"
}

// What's in each column of each row, with its color.
fn marks_of(night: Night) -> List<List<(Text, tui.Color)>> {
  var frame = Frame.new((board.columns, board.rows))
  draw_map(edit frame, night, night.apollo.journey.size)
  frame.runs()
    .map(row => row.flat_map(run => run.text.char_list().map(mark => ("{mark}", run.style.color))))
}

fn has_walked(night: Night, from: Cell, to: Cell) -> Bool {
  cells = night.apollo.journey
  any i in 1..cells.size {
    (cells[i - 1] == from and cells[i] == to) or (cells[i - 1] == to and cells[i] == from)
  }
}

test "the map has a line just where he walked, in red where he strayed, and numbers his wrong turns" {
  start = Stage.of(each(1..100)).begin(1)
  plan =
    each(drover.Plan.nowhere, drover.Plan.everywhere, drover.Plan.at_forks(trail.forks(start.land)))
  night = drover.play_out(start, plan)
  (marks, steps) = (marks_of(night), journey.judge(night))
  turns = steps.filter(step => step.is_wrong_turn)
  for cell, _ in night.land.floor {
    (mark, color) = marks[cell.y][cell.x * 2]
    is_astray = steps.any(step => step.at == cell and step.is_astray)
    if cell == night.apollo.at {
      expect mark == "☼"
    } else if turns.find_last_where(turn => turn.at == cell) is some(index) {
      expect mark == "{index + 1}"
    } else if is_astray and trail.is_dead_end(night.land, cell) {
      expect mark == "?"
    } else {
      expect Heading.all.all(
        way => reaching(way).contains(mark) == has_walked(night, cell, cell.step(way))
      )
      if night.apollo.journey.has(cell) {
        expect color == if is_astray { palette.alarm } else { palette.apollo }
      }
    }
  }

  expect text_of(journey_line(night))
    .starts_with("Apollo walked {night.apollo.journey.size - 1} steps")
}

test "the count tells apart a hidden cow, one taken back and one still out, which the map shows" {
  var night = Night.new(chart.parse("\n\n..c.H..cO,,,,,,,c"), Hours { pursuit: 0, dawn: 2 }, 1)
  for _ in 0..2 { night.play(:wait) }
  expect text_of(count_line(night))
    == "You hid 1 of 3 cattle. Apollo took back 1. Dawn found 1 in the open."
  expect map_of(night, 1).count("Ω") == 1
}
