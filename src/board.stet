// Draws the land and everyone on it. A cell is two columns wide, so that it looks square.
import extra/tui { Frame, Style }
import ./grid { Cell, Heading, opposite }
import ./land { Ground }
import ./night { Night }
import ./palette

pub const columns = land.width * 2
pub const rows = land.height

pub fn draw(edit frame: Frame, night: Night) {
  for y in 0..land.height {
    for x in 0..land.width {
      cell = Cell { x, y }
      (glyph, style) = scenery(night.land.ground_at(cell), cell)
      put(edit frame, cell, glyph, style)
    }
  }

  for cell in night.cave {
    put(edit frame, cell, "∩∩", Style { color: palette.cave, background: palette.ink, bold: true })
  }

  for cell, facing in night.land.prints { draw_print(edit frame, night, cell, facing) }

  hide = if night.herd.gait == :trot { palette.trotting } else { palette.backing }
  for cow in night.herd.loose() {
    put(edit frame, cow.at, cow_glyph(cow.facing), Style { color: palette.ink, background: hide })
  }

  hermes = Style { color: palette.ink, background: palette.hermes, bold: true }
  put(edit frame, night.hermes, "}H", hermes)
  if night.is_pursued() { draw_apollo(edit frame, night.apollo.at) }
}

fn draw_apollo(edit frame: Frame, at: Cell) {
  put(edit frame, at, "☼A", Style { color: palette.ink, background: palette.apollo, bold: true })
}

// A print that points away from the cave has the color of a backing cow.
fn draw_print(edit frame: Frame, night: Night, cell: Cell, facing: Heading) {
  behind = cell.step(opposite(facing))
  is_lying = night.land.is_open(behind) and night.to_cave.at(behind) < night.to_cave.at(cell)
  (_, ground) = scenery(night.land.ground_at(cell), cell)
  color = if is_lying { palette.lying_print } else { palette.honest_print }
  put(edit frame, cell, print_glyph(facing), Style { ..ground, color, bold: is_lying })
}

table print_glyph(facing: Heading) -> Str {
  :north => "↑ "
  :east  => "→ "
  :south => "↓ "
  :west  => "← "
}

table cow_glyph(facing: Heading) -> Str {
  :north => "Ω▲"
  :east  => "Ω►"
  :south => "Ω▼"
  :west  => "◄Ω"
}

fn put(edit frame: Frame, cell: Cell, glyph: Str, style: Style) {
  frame.put(cell.x * 2, cell.y, glyph, style)
}

fn scenery(ground: Ground, cell: Cell) -> (Str, Style) {
  // This scatters the textures, so that they don't form stripes.
  grain = (cell.x * cell.x * 7 + cell.y * cell.y * 13 + cell.x * cell.y * 5 + cell.x) % 11 % 3
  match ground {
    :cliff => ("░░", Style { color: palette.cliff, background: palette.sky })
    :sand => ("  ", Style { background: palette.sand })
    :grass =>
      (["\" ", " ,", "' "][grain], Style { color: palette.grass_blade, background: palette.grass })
    :rock =>
      (["= ", " =", "=="][grain], Style { color: palette.rock_crack, background: palette.rock })
  }
}
