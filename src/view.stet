// What the screen shows, and what each key does.
import extra/term_ui as ui
import extra/tui { Frame, Key, Style }
import ./app { App, Page }
import ./board
import ./ending
import ./night { Action }
import ./palette
import ./rules_page
import ./status

const columns = board.columns
const rows = board.rows + 4

const action_keys: List<(Key, Action)> = [
  (:up, :walk(:north)),
  (:right, :walk(:east)),
  (:down, :walk(:south)),
  (:left, :walk(:west)),
  (:char('w'), :walk(:north)),
  (:char('d'), :walk(:east)),
  (:char('s'), :walk(:south)),
  (:char('a'), :walk(:west)),
  (:char('z'), :wait),
  (:char(' '), :turn_herd),
  (:char('c'), :call),
]

const chapter_keys = "12345"

// How long the ending takes to draw each step of Apollo's journey.
const trace_time = 25ms

table key_help(page: Page) -> [(Str, Str)] {
  :rules    => [("enter", "play"), ("1-5", "choose a night"), ("n", "any night, up to 99"), ("q", "quit")]
  :question => [("enter", "begin"), ("backspace", "erase"), ("escape", "back"), ("q", "quit")]
  :night    => [("arrows", "walk"), ("space", "turn herd"), ("z", "wait"), ("c", "call"), ("r", "restart"), ("?", "rules"), ("q", "quit")]
  :watching => [("space", "next action"), ("t", "take over"), ("r", "play it yourself"), ("?", "rules"), ("q", "quit")]
  :ending   => [("enter", "go on"), ("r", "try again"), ("h", "watch a win"), ("?", "rules"), ("q", "quit")]
}

const plain = Style { color: palette.text, background: palette.sky }

// This runs again after every key or timer, so change the state only inside a handler, such as
// `if is_pressed(…)` or `if ui.every(…)`.
pub fn show(edit app: App) {
  if is_pressed(:char('q')) { ui.quit() }
  ui.with_size((screen_columns, screen_rows) => {
    if screen_columns < columns or screen_rows < rows {
      return ui.text("Make the terminal at least {columns} by {rows}, or press q to quit.")
    }

    handle_events(edit app)
    ui.canvas((edit screen) => {
      clear(edit screen)
      screen.put_frame((screen_columns - columns) / 2, (screen_rows - rows) / 2, page(app))
    })
  })
}

// A letter counts in either case, so that Caps Lock makes no difference.
fn is_pressed(key: Key) -> Bool {
  ui.is_pressed(key) or (key is :char(letter) and ui.is_pressed(:char(letter.upper_ascii())))
}

fn handle_events(edit app: App) {
  match app.page() {
    :rules => {
      if is_pressed(:enter) or is_pressed(:escape) { app.close_rules() }
      for i, digit in chapter_keys.char_list() {
        if is_pressed(:char(digit)) { app.begin(i + 1) }
      }

      if is_pressed(:char('n')) { app.open_question() }
      return
    }
    :question => return handle_question(edit app)
    :night => for (key, action) in action_keys {
      if is_pressed(key) { app.play(action) }
    }
    :watching => {
      if is_pressed(:char(' ')) { app.watch_on() }
      if is_pressed(:char('t')) { app.take_over() }
    }
    :ending => {
      if app.is_tracing() and ui.every("trace", trace_time) { app.trace_on() }
      if is_pressed(:enter) { app.go_on() }
      if is_pressed(:char('h')) { app.watch() }
    }
  }

  if is_pressed(:char('r')) { app.begin(app.stage.number()) }
  if is_pressed(:char('?')) { app.open_rules() }
}

fn handle_question(edit app: App) {
  for digit, key in "0123456789".char_list() {
    if is_pressed(:char(key)) { app.type_digit(digit) }
  }

  // Some terminals send Ctrl-H for the backspace key.
  if is_pressed(:backspace) or ui.is_pressed(:char('h'), mods: :ctrl) { app.erase_digit() }
  if is_pressed(:enter) { app.answer_question() }
  if is_pressed(:escape) { app.close_question() }
}

fn clear(edit frame: Frame) {
  blank = " ".repeat(frame.columns)
  for row in 0..frame.rows { frame.put(0, row, blank, plain) }
}

fn page(app: App) -> Frame {
  var frame = Frame.new((columns, rows))
  clear(edit frame)
  match app.page() {
    :rules | :question => rules_page.draw(edit frame, app)
    :night | :watching => draw_night(edit frame, app)
    :ending => draw_ending(edit frame, app)
  }

  frame.put_row(1, rows - 1, status.key_line(key_help(app.page())))
  frame
}

fn draw_heading(edit frame: Frame, app: App) {
  frame.put_row(1, 0, status.title(app.stage, app.best))
  status.put_right(edit frame, 0, status.tally(app.night))
}

fn draw_night(edit frame: Frame, app: App) {
  draw_heading(edit frame, app)
  var map = Frame.new((board.columns, board.rows))
  board.draw(edit map, app.night)
  frame.put_frame(0, 1, map)
  frame.put_row(1, rows - 3, [status.gait(app.night)])
  frame.put_row(27, rows - 3, [status.pursuit(app.night)])
  status.put_right(edit frame, rows - 3, status.moon(app.night))
  frame.put_row(1, rows - 2, [status.advice_line(app)])
}

fn draw_ending(edit frame: Frame, app: App) {
  draw_heading(edit frame, app)
  var map = Frame.new((board.columns, board.rows))
  ending.draw_map(edit map, app.night, app.traced)
  frame.put_frame(0, 1, map)
  frame.put_row(1, rows - 3, ending.count_line(app.night))
  frame.put_row(1, rows - 2, ending.journey_line(app.night))
  status.put_right(edit frame, rows - 1, status.ending_notice(app.driver, app.latest_save))
}
