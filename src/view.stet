// What the screen shows, and what each key does.
import extra/term_ui as ui
import extra/tui { Frame, Key, Style }
import ./board
import ./ending
import ./night { Action, Night }
import ./palette
import ./status

const columns = board.columns
const rows = board.rows + 4

const action_keys: List<(Key, Action)> = [
  (:up, :walk(:north)),
  (:right, :walk(:east)),
  (:down, :walk(:south)),
  (:left, :walk(:west)),
  (:char('w'), :walk(:north)),
  (:char('d'), :walk(:east)),
  (:char('s'), :walk(:south)),
  (:char('a'), :walk(:west)),
  (:char('z'), :wait),
  (:char(' '), :turn_herd),
  (:char('c'), :call),
]

const night_keys: List<(Str, Str)> = [
  ("arrows", "walk"),
  ("space", "turn herd"),
  ("z", "wait"),
  ("c", "call"),
  ("q", "quit"),
]

const plain = Style { color: palette.text, background: palette.sky }

// This runs again after every key or timer, so change the state only inside a handler, such as
// `if ui.is_pressed(…)` or `if ui.every(…)`.
pub fn show(edit night: Night) {
  if ui.is_pressed(:char('q')) { ui.quit() }
  ui.with_size((screen_columns, screen_rows) => {
    if screen_columns < columns or screen_rows < rows {
      return ui.text("Make the terminal at least {columns} by {rows}, or press q to quit.")
    }

    for (key, action) in action_keys {
      if ui.is_pressed(key) { night.play(action) }
    }

    ui.canvas((edit screen) => {
      clear(edit screen)
      screen.put_frame((screen_columns - columns) / 2, (screen_rows - rows) / 2, page(night))
    })
  })
}

fn clear(edit frame: Frame) {
  blank = " ".repeat(frame.columns)
  for row in 0..frame.rows { frame.put(0, row, blank, plain) }
}

fn page(night: Night) -> Frame {
  var frame = Frame.new((columns, rows)), map = Frame.new((board.columns, board.rows))
  clear(edit frame)
  status.put_right(edit frame, 0, status.tally(night))
  if night.is_over() {
    ending.draw_map(edit map, night, night.apollo.journey.size)
    frame.put_row(1, rows - 3, ending.count_line(night))
    frame.put_row(1, rows - 2, ending.journey_line(night))
  } else {
    board.draw(edit map, night)
    frame.put_row(1, rows - 3, [status.gait(night)])
    frame.put_row(27, rows - 3, [status.pursuit(night)])
    status.put_right(edit frame, rows - 3, status.moon(night))
  }

  frame.put_frame(0, 1, map)
  frame.put_row(1, rows - 1, status.key_line(night_keys))
  frame
}
