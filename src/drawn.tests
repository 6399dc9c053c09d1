// Reads back what has been drawn, for the tests.
import extra/tui { Run }
import ./grid { Cell }

pub fn text_of(runs: [Run]) -> Text { runs.map(run => run.text).join("") }

// The two columns that are drawn for a cell. `lines` begins with the board's top row.
pub fn glyph_at(lines: [List<Char>], cell: Cell) -> Text {
  "{lines[cell.y][cell.x * 2]}{lines[cell.y][cell.x * 2 + 1]}"
}

// The column and row of the screen at which this text first appears.
pub fn place_of(screen: Str, text: Str) -> (Int, Int) {
  row = screen.lines().find_where(line => line.contains(text)) else panic("{text} isn't shown")
  (screen.lines()[row].cut_text(text).0.char_count(), row)
}
