// Draws the land and everyone on it. A cell is two columns wide, so that it looks square.
import extra/tui { Color, Frame, Run, Style }
import ./forecast
import ./grid { Cell, Heading, opposite }
import ./land { Ground, Land }
import ./night { Night }
import ./palette
import ./trail

pub const columns = land.width * 2
pub const rows = land.height

pub const hermes_glyph = "}H"
pub const apollo_glyph = "☼A"
pub const cave_glyph = "∩∩"

// This takes the second column of a lit cell, and leaves the first for its print or its ground.
const lit_mark = ":"

pub fn draw(edit frame: Frame, night: Night) {
  draw_land(edit frame, night)
  sign = Style { color: palette.apollo, background: palette.ink, bold: true }
  for fork, heading in forecast.choices(night.apollo, night.land) {
    put(edit frame, fork, "☼{arrow(heading)}", sign)
  }

  draw_herd(edit frame, night)
  put(edit frame, night.hermes, hermes_glyph, figure(palette.hermes))
  if night.is_pursued() { draw_apollo(edit frame, night.apollo.at) }
}

// The land in play has every print, and shows which cells are lit.
fn draw_land(edit frame: Frame, night: Night) {
  lit = fork_passes(night.land)
  for y in 0..land.height {
    for x in 0..land.width {
      cell = Cell { x, y }
      (ground, is_lit) = (night.land.ground_at(cell), lit.has(cell))
      background = palette.ground(ground, is_lit)
      if night.land.print_at(cell) is some(facing) {
        style = Style { color: print_color(night, cell, facing), background, bold: is_lit }
        put(edit frame, cell, "{arrow(facing)} ", style)
      } else {
        glyph = if is_lit { lit_texture(ground) } else { texture(ground, cell) }
        put(edit frame, cell, glyph, Style { color: palette.texture(ground), background })
      }

      if is_lit { frame.put(x * 2 + 1, y, lit_mark, lit_mark_style(ground)) }
    }
  }

  draw_cave(edit frame, night)
}

// The land under the last map keeps only the cliffs' texture, and the prints that Apollo reads.
pub fn draw_faded_land(edit frame: Frame, night: Night) {
  lit = fork_passes(night.land)
  for y in 0..land.height {
    for x in 0..land.width {
      cell = Cell { x, y }
      ground = night.land.ground_at(cell)
      background = palette.faded(ground)
      if lit.has(cell) and night.land.print_at(cell) is some(facing) {
        style = Style { color: print_color(night, cell, facing), background, bold: true }
        put(edit frame, cell, "{arrow(facing)} ", style)
      } else {
        glyph = if ground == :cliff { texture(ground, cell) } else { "  " }
        put(edit frame, cell, glyph, Style { color: palette.texture(ground), background })
      }
    }
  }

  draw_cave(edit frame, night)
}

fn draw_cave(edit frame: Frame, night: Night) {
  style = Style { color: palette.cave, background: palette.ink, bold: true }
  for cell in night.cave { put(edit frame, cell, cave_glyph, style) }
}

pub fn draw_herd(edit frame: Frame, night: Night) {
  hide = if night.herd.gait == :trot { palette.trotting } else { palette.backing }
  for cow in night.herd.loose() { put(edit frame, cow.at, cow_glyph(cow.facing), figure(hide)) }
}

pub fn draw_apollo(edit frame: Frame, at: Cell) {
  put(edit frame, at, apollo_glyph, figure(palette.apollo))
}

pub fn figure(color: Color) -> Style { Style { color: palette.ink, background: color, bold: true } }

// A sample of the ground, for the legend.
pub fn swatch(ground: Ground) -> Run {
  style = Style { color: palette.texture(ground), background: palette.ground(ground, false) }
  Run { text: texture(ground, Cell { x: 1, y: 0 }), style }
}

pub fn lit_swatch() -> Run { Run { text: " {lit_mark}", style: lit_mark_style(:sand) } }

fn lit_mark_style(ground: Ground) -> Style {
  Style { color: palette.lit_mark, background: palette.ground(ground, true) }
}

// The cells whose prints Apollo reads at a fork.
fn fork_passes(land: Land) -> Set<Cell> {
  var cells = Set<Cell>()
  for fork in trail.forks(land) {
    for heading in trail.passes(land, fork) { cells.extend(trail.pass_cells(fork, heading)) }
  }

  cells
}

// A print that points away from the cave has the color of a backing cow.
fn print_color(night: Night, cell: Cell, facing: Heading) -> Color {
  behind = cell.step(opposite(facing))
  is_lying = night.land.is_open(behind) and night.to_cave.at(behind) < night.to_cave.at(cell)
  if is_lying { palette.backing } else { palette.trotting }
}

table arrow(facing: Heading) -> Str {
  :north => "↑"
  :east  => "→"
  :south => "↓"
  :west  => "←"
}

pub table cow_glyph(facing: Heading) -> Str {
  :north => "Ω▲"
  :east  => "Ω►"
  :south => "Ω▼"
  :west  => "◄Ω"
}

pub fn put(edit frame: Frame, cell: Cell, glyph: Str, style: Style) {
  frame.put(cell.x * 2, cell.y, glyph, style)
}

fn texture(ground: Ground, cell: Cell) -> Str {
  // This scatters the marks, so that they don't form stripes.
  grain = (cell.x * cell.x * 7 + cell.y * cell.y * 13 + cell.x * cell.y * 5 + cell.x) % 11 % 3
  match ground {
    :cliff => "░░"
    :sand => ["  ", "  ", ". "][grain]
    :grass => ["\" ", " ,", "' "][grain]
    :rock => ["= ", " =", "=="][grain]
  }
}

// A lit cell has one column for its ground, so that can't be scattered.
table lit_texture(ground: Ground) -> Str {
  :cliff => "░"
  :sand  => " "
  :grass => ","
  :rock  => "="
}
