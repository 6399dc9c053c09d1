import ./drover
import ./story { Chapter }

// The two columns that are drawn for a cell.
fn glyph_at(lines: [List<Char>], cell: Cell) -> Text {
  "{lines[cell.y][cell.x * 2]}{lines[cell.y][cell.x * 2 + 1]}"
}

// These are clockwise from north, and are written out again so that a slip in the board's shows.
const arrows = ["↑", "→", "↓", "←"]
const cows = ["Ω▲", "Ω►", "Ω▼", "◄Ω"]

// What a player has to see in a cell, or none for bare ground.
fn expected_glyph(night: Night, signs: Map<Cell, Heading>, cell: Cell) -> Text? {
  if night.beat >= night.hours.pursuit and cell == night.apollo.at { return "☼A" }
  if cell == night.hermes { return "}H" }
  if night.herd.cows.first_where(cow => cow.fate == :loose and cow.at == cell) is some(cow) {
    return "{cows[Int(cow.facing)]}"
  }

  if signs.get(cell) is some(way) { return "☼{arrows[Int(way)]}" }
  if night.cave.has(cell) { return "∩∩" }
  if night.land.prints.get(cell) is some(facing) { return "{arrows[Int(facing)]} " }
  if not night.land.floor.has(cell) { return "░░" }
  none
}

fn expect_true_board(night: Night) {
  var frame = Frame.new((columns, rows))
  draw(edit frame, night)
  lines = frame.text().lines().map(line => line.pad_end(columns).char_list())
  signs = forecast.choices(night.apollo, night.land)
  for y in 0..20 {
    for x in 0..40 {
      cell = Cell { x, y }
      glyph = glyph_at(lines, cell)
      if expected_glyph(night, signs, cell) is some(expected) {
        expect glyph == expected
      } else {
        marks = match night.land.ground_at(cell) {
          :sand => " ."
          :grass => " ,'\""
          else => " ="
        }

        expect glyph.bytes.all(mark => marks.has(mark))
      }
    }
  }
}

test "the board shows every figure, sign and print where it is, and the way it points" {
  var night = each(Chapter.all).begin(1)
  plan = each(drover.Plan.nowhere, drover.Plan.everywhere)
  while not night.is_over() {
    if night.beat % 10 == 0 { expect_true_board(night) }
    night.play(drover.next_action(night, plan))
  }
}

test "the lit cells are just the six on the border of each of a fork's passes" {
  lit = fork_passes(Chapter.pieria.begin(1).land)
  expect lit.size == 6 * (6 * 3 - 3)
  near = lit.filter(cell => (cell.x - 12).abs() <= 3 and (cell.y - 7).abs() <= 3)
  expect near.size == 18
  expect near.all(cell => {
    (across, along) = ((cell.x - 12).abs(), (cell.y - 7).abs())
    cell.x < 14 and min(across, along) <= 1 and max(across, along) >= 2
  })
}

test "a print that points away from the cave has the color of a backing cow" {
  night = Chapter.pieria.begin(1)
  expect print_color(night, Cell { x: 9, y: 7 }, :east) == palette.trotting
  expect print_color(night, Cell { x: 9, y: 7 }, :west) == palette.backing
}
