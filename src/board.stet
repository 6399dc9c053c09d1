// Draws the land and everyone on it. A cell is two columns wide, so that it looks square.
import extra/tui { Frame, Style }
import ./grid { Cell }
import ./land { Ground }
import ./night { Night }
import ./palette

pub const columns = land.width * 2
pub const rows = land.height

pub fn draw(edit frame: Frame, night: Night) {
  for y in 0..land.height {
    for x in 0..land.width {
      cell = Cell { x, y }
      (glyph, style) = scenery(night.land.ground_at(cell), cell)
      put(edit frame, cell, glyph, style)
    }
  }

  for cell in night.cave {
    put(edit frame, cell, "∩∩", Style { color: palette.cave, background: palette.ink, bold: true })
  }

  hermes = Style { color: palette.ink, background: palette.hermes, bold: true }
  put(edit frame, night.hermes, "}H", hermes)
}

fn put(edit frame: Frame, cell: Cell, glyph: Str, style: Style) {
  frame.put(cell.x * 2, cell.y, glyph, style)
}

fn scenery(ground: Ground, cell: Cell) -> (Str, Style) {
  // This scatters the textures, so that they don't form stripes.
  grain = (cell.x * cell.x * 7 + cell.y * cell.y * 13 + cell.x * cell.y * 5 + cell.x) % 11 % 3
  match ground {
    :cliff => ("░░", Style { color: palette.cliff, background: palette.sky })
    :sand => ("  ", Style { background: palette.sand })
    :grass =>
      (["\" ", " ,", "' "][grain], Style { color: palette.grass_blade, background: palette.grass })
    :rock =>
      (["= ", " =", "=="][grain], Style { color: palette.rock_crack, background: palette.rock })
  }
}
