// Draws the land and everyone on it. A cell is two columns wide, so that it looks square.
import extra/tui { Frame, Style }
import ./forecast
import ./grid { Cell, Heading, opposite }
import ./land { Ground, Land }
import ./night { Night }
import ./palette
import ./trail

pub const columns = land.width * 2
pub const rows = land.height

pub fn draw(edit frame: Frame, night: Night) {
  read_cells = fork_passes(night.land)
  for y in 0..land.height {
    for x in 0..land.width {
      cell = Cell { x, y }
      draw_ground(edit frame, night, cell, is_lit: read_cells.has(cell))
    }
  }

  for cell in night.cave {
    put(edit frame, cell, "∩∩", Style { color: palette.cave, background: palette.ink, bold: true })
  }

  for fork, heading in forecast.choices(night.apollo, night.land) {
    put(edit frame, fork, "☼{arrow(heading)}", Style {
      color: palette.apollo,
      background: palette.ink,
      bold: true,
    })
  }

  hide = if night.herd.gait == :trot { palette.trotting } else { palette.backing }
  for cow in night.herd.loose() {
    put(edit frame, cow.at, cow_glyph(cow.facing), Style { color: palette.ink, background: hide })
  }

  hermes = Style { color: palette.ink, background: palette.hermes, bold: true }
  put(edit frame, night.hermes, "}H", hermes)
  if night.is_pursued() { draw_apollo(edit frame, night.apollo.at) }
}

fn draw_apollo(edit frame: Frame, at: Cell) {
  put(edit frame, at, "☼A", Style { color: palette.ink, background: palette.apollo, bold: true })
}

// The cells whose prints Apollo reads at a fork.
fn fork_passes(ground: Land) -> Set<Cell> {
  var cells = Set<Cell>()
  for fork in trail.forks(ground) {
    for heading in trail.passes(ground, fork) { cells.extend(trail.pass_cells(fork, heading)) }
  }

  cells
}

fn draw_ground(edit frame: Frame, night: Night, cell: Cell, is_lit: Bool) {
  ground = night.land.ground_at(cell)
  background = palette.ground(ground, is_lit)
  if night.land.print_at(cell) is some(facing) {
    // A print that points away from the cave has the color of a backing cow.
    behind = cell.step(opposite(facing))
    is_lying = night.land.is_open(behind) and night.to_cave.at(behind) < night.to_cave.at(cell)
    color = if is_lying { palette.backing } else { palette.trotting }
    put(edit frame, cell, "{arrow(facing)} ", Style { color, background, bold: is_lit })
  } else {
    put(edit frame, cell, texture(ground, cell), Style {
      color: palette.texture(ground),
      background,
    })
  }
}

table arrow(facing: Heading) -> Str {
  :north => "↑"
  :east  => "→"
  :south => "↓"
  :west  => "←"
}

table cow_glyph(facing: Heading) -> Str {
  :north => "Ω▲"
  :east  => "Ω►"
  :south => "Ω▼"
  :west  => "◄Ω"
}

fn put(edit frame: Frame, cell: Cell, glyph: Str, style: Style) {
  frame.put(cell.x * 2, cell.y, glyph, style)
}

fn texture(ground: Ground, cell: Cell) -> Str {
  // This scatters the marks, so that they don't form stripes.
  grain = (cell.x * cell.x * 7 + cell.y * cell.y * 13 + cell.x * cell.y * 5 + cell.x) % 11 % 3
  match ground {
    :cliff => "░░"
    :sand => ["  ", "  ", ". "][grain]
    :grass => ["\" ", " ,", "' "][grain]
    :rock => ["= ", " =", "=="][grain]
  }
}
