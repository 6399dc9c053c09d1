import colors
import ./campaign { Stage }
import ./drawn { glyph_at }
import ./drover
import ./headless { screen_after }
import ./story { Chapter }

// These are clockwise from north, and are written out again so that a slip in the board's shows.
const arrows = ["↑", "→", "↓", "←"]
const cows = ["Ω▲", "Ω►", "Ω▼", "◄Ω"]

// What a player has to see in a cell, or none for bare ground that isn't lit.
fn expected_glyph(night: Night, signs: Map<Cell, Heading>, cell: Cell, is_lit: Bool) -> Text? {
  if night.beat >= night.hours.pursuit and cell == night.apollo.at { return "☼A" }
  if cell == night.hermes { return "}H" }
  if night.herd.cows.first_where(cow => cow.fate == :loose and cow.at == cell) is some(cow) {
    return "{cows[Int(cow.facing)]}"
  }

  if signs.get(cell) is some(way) { return "☼{arrows[Int(way)]}" }
  if night.cave.has(cell) { return "∩∩" }
  if night.land.prints.get(cell) is some(facing) {
    return "{arrows[Int(facing)]}{if is_lit { ":" } else { " " }}"
  }

  match night.land.floor.get(cell) {
    none => "░░"
    some(:sand) if is_lit => " :"
    some(:grass) if is_lit => ",:"
    some(:rock) if is_lit => "=:"
    else => none
  }
}

fn expect_true_board(night: Night, read: Set<Cell>) {
  var frame = Frame.new((columns, rows))
  draw(edit frame, night)
  lines = frame.text().lines().map(line => line.pad_end(columns).char_list())
  signs = forecast.choices(night.apollo, night.land)
  for y in 0..20 {
    for x in 0..40 {
      cell = Cell { x, y }
      glyph = glyph_at(lines, cell)
      if expected_glyph(night, signs, cell, read.has(cell)) is some(expected) {
        expect glyph == expected
      } else {
        marks = match night.land.ground_at(cell) {
          :sand => " ."
          :grass => " ,'\""
          else => " ="
        }

        expect glyph.bytes.all(mark => marks.has(mark))
      }
    }
  }
}

// The night at every tenth beat, as a simple player drives the herd.
fn moments(stage: Stage, plan: drover.Plan) -> List<Night> {
  var night = stage.begin(1), nights = List<Night>()
  while not night.is_over() {
    if night.beat % 10 == 0 { nights.push(night) }
    night.play(drover.next_action(night, plan))
  }

  nights
}

test "the board shows every figure, sign, print and lit mark where it is, and the way it points" {
  nights = moments(Stage.of(each(1..100)), each(drover.Plan.nowhere, drover.Plan.everywhere))
  read = cells_he_reads(nights[0].land)
  for night in nights { expect_true_board(night, read) }
}

// The cells where a print would sway Apollo at a fork, if they were all sand. This asks his own
// reading, and not the board's list.
fn cells_he_reads(land: Land) -> Set<Cell> {
  var cells = Set<Cell>()
  for fork in trail.forks(land) {
    for way in trail.passes(land, fork) {
      var sand = Land.new(Map.of(land.floor.keys(), cell => (cell, Ground.sand)))
      for cell, _ in land.floor {
        before = trail.reading(sand, fork, way)
        sand.stamp(cell, way)
        if trail.reading(sand, fork, way) != before { _ = cells.add(cell) }
      }
    }
  }

  cells
}

// How a cell is drawn, with the style of each of its two columns.
data Look { cell: Cell, glyph: Text, styles: List<Style> }

// Every cell of the drawn board that no figure covers.
fn uncovered(night: Night) -> List<Look> {
  var frame = Frame.new((columns, rows))
  draw(edit frame, night)
  lines = frame.text().lines().map(line => line.char_list())
  styles = frame.runs().map(row => row.flat_map(run => run.text.char_list().map(_ => run.style)))
  List
    .filled_by(40 * 20, i => Cell { x: i % 40, y: i / 40 })
    .filter(cell => cell != night.hermes and not night.herd.has_cow_at(cell))
    .filter(cell => cell != night.apollo.at or not night.is_pursued())
    .map(cell => Look {
      cell,
      glyph: glyph_at(lines, cell),
      styles: copy styles[cell.y][cell.x * 2..cell.x * 2 + 2],
    })
}

test "the drawn board has a lit color in just the cells whose prints Apollo reads" {
  nights = moments(Stage.of(each(1..100)), each(drover.Plan.nowhere, drover.Plan.everywhere))
  read = cells_he_reads(nights[0].land)
  for night in nights {
    var lit_colors = Set<Color>(), other_colors = Set<Color>()
    for look in uncovered(night) {
      backgrounds = look.styles.map(style => style.background)
      if read.has(look.cell) {
        expect backgrounds.all(
          color => color == palette.ground(night.land.ground_at(look.cell), true)
        )
        lit_colors.extend(backgrounds)
      } else {
        other_colors.extend(backgrounds)
      }
    }

    expect not lit_colors.is_empty() and not lit_colors.has_any(other_colors)
  }
}

test "the faded land has only the cliffs, the cave and the prints that Apollo reads" {
  nights = moments(Stage.of(each(1..100)), each(drover.Plan.nowhere, drover.Plan.everywhere))
  night = nights[nights.size - 1]
  read = cells_he_reads(night.land)
  var frame = Frame.new((columns, rows))
  draw_faded_land(edit frame, night)
  lines = frame.text().lines().map(line => line.pad_end(columns).char_list())
  for cell in List.filled_by(40 * 20, i => Cell { x: i % 40, y: i / 40 }) {
    expected: Text = match night.land.prints.get(cell) {
      some(facing) if read.has(cell) => "{arrows[Int(facing)]} "
      _ if night.cave.has(cell) => "∩∩"
      _ if night.land.is_open(cell) => "  "
      else => "░░"
    }

    expect glyph_at(lines, cell) == expected
  }
}

test "a lit cell's characters are like no unlit cell's, and still show its print and any rock" {
  var lit_glyphs = Set<Text>(), other_glyphs = Set<Text>()
  for chapter in Chapter.all {
    nights = moments(:chapter(chapter), :nowhere) + moments(:chapter(chapter), :everywhere)
    read = cells_he_reads(nights[0].land)
    for night in nights {
      for look in uncovered(night) {
        if not read.has(look.cell) {
          _ = other_glyphs.add(look.glyph)
          continue
        }

        _ = lit_glyphs.add(look.glyph)
        print = night.land.print_at(look.cell)
        expect Heading.all.all(way => look.glyph.contains(arrows[Int(way)]) == (print == way))
        expect look.glyph.contains("=") == (night.land.ground_at(look.cell) == :rock)
      }
    }
  }

  expect lit_glyphs.intersection(other_glyphs).keys() == []
}

test "the lit mark is never bold, and can be seen on its ground however few colors there are" {
  support = each(colors.ColorSupport.ansi16, colors.ColorSupport.ansi256)
  nights = moments(:chapter(each(Chapter.all)), :nowhere)
  for look in uncovered(nights[nights.size - 1]).filter(look => look.glyph.ends_with(":")) {
    style = look.styles[1]
    expect not style.bold and rounded(style.color, support) != rounded(style.background, support)
  }
}

// The codes that a terminal is sent for a color.
fn rounded(color: Color, support: colors.ColorSupport) -> Text {
  tui.format_runs([Run { text: "x", style: Style { color } }], support)
}

test "the lit cells are just the six on the border of each of a fork's passes" {
  lit = fork_passes(Chapter.pieria.begin(1).land)
  expect lit.size == 6 * (6 * 3 - 3)
  near = lit.filter(cell => (cell.x - 12).abs() <= 3 and (cell.y - 7).abs() <= 3)
  expect near.size == 18
  expect near.all(cell => {
    (across, along) = ((cell.x - 12).abs(), (cell.y - 7).abs())
    cell.x < 14 and min(across, along) <= 1 and max(across, along) >= 2
  })
}

test "a print that points away from the cave has the color of a backing cow" {
  night = Chapter.pieria.begin(1)
  expect print_color(night, Cell { x: 9, y: 7 }, :east) == palette.trotting
  expect print_color(night, Cell { x: 9, y: 7 }, :west) == palette.backing
}

test "a cow shows which way it faces, and leaves arrows behind it" {
  expect screen_after("dd").contains("→ → Ω►")
  expect screen_after("dd ").contains("→ → ◄Ω")
  expect screen_after("dd dz").contains("← ")
}

test "a fork shows which way Apollo will go" { expect screen_after("").contains("☼↑") }
