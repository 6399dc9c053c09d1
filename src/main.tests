// These tests run the real main on a fake terminal. Time is simulated, so waiting takes no time.
import sockets { FakeSignals }
import system { FakeDisk, FakeEnv, FakeLog, FakeStdin, FakeStdout }
import unix { FakeTerminal }
import extra/tui
import ./drawn { glyph_at }
import ./grid { Cell }

with Env = FakeEnv.new(),
  Fs, Disk, FileInfo, FileControl = FakeDisk.new(),
  Log = FakeLog.new(),
  Signals = FakeSignals.new(),
  Stdin = FakeStdin { input: [], stays_open: true },
  Stdout, Console = FakeStdout.new(),
  Terminal = FakeTerminal.new()

test "q quits, and the terminal is put back" {
  // If the q were lost, the program would rightly keep running.
  run_as_written()
  Stdin.after(1s, "\rd")
  Stdin.after(2s, "q")
  expect main() == 0 and Terminal.mode is :normal
  expect Stdout.out.contains("Night 1")
}

test "a capital Q quits too, even in a terminal that's too small" {
  run_as_written()
  Terminal.columns = each(80, 60)
  Stdin.after(1s, "1DDDRQ")
  Stdin.after(2s, "\x03")  // If the Q were lost, this would end it with another status.
  expect main() == 0
}

test "Ctrl-C isn't a success" {
  run_as_written()
  Stdin.after(1s, "\x03")
  expect main() == 130
}

test "the terminal is put back after SIGTERM" {
  run_as_written()  // If the signal were lost, the program would rightly keep running.
  Signals.after(1s, :term)
  _ = main()
  expect Terminal.mode is :normal and Signals.exit_signal == :term
}

test "it says so if there's no terminal" {
  Terminal.attached = false
  expect main() == 1 and Log.lines.any(line => line.contains("can't use the terminal"))
}

// The characters on the screen under NO_COLOR, once these keys have been typed.
fn screen_without_color(keys: Str) -> List<List<Char>> {
  run_as_written()
  Env.vars["NO_COLOR"] = "1"
  Stdin.after(1s, keys)
  Stdin.after(2s, "q")
  expect main() == 0

  // This stops short of the code that puts the shell's screen back.
  var pane = tui.Pane.new(80, 24, 0)
  _ = pane.push(Stdout.out.cut_bytes("\x1b[?1049l").0)
  pane.frame(0).text().lines().map(line => line.char_list())
}

// The board is below the heading.
fn board_without_color(keys: Str) -> List<List<Char>> { copy screen_without_color(keys)[1..] }

fn lit_glyphs(board: [List<Char>]) -> List<Text> {
  List
    .filled_by(40 * 20, i => glyph_at(board, Cell { x: i % 40, y: i / 40 }))
    .filter(glyph => glyph.has(':'))
}

test "without color, a print in a lit cell can be told from one that isn't" {
  board = board_without_color("1ddddddd")
  expect glyph_at(board, Cell { x: 9, y: 6 }) == "→:"
  expect glyph_at(board, Cell { x: 8, y: 6 }) == "→ "
}

test "without color, the first night opens with 90 cells marked as lit" {
  board = board_without_color("1")
  expect lit_glyphs(board).size == 90 and not glyph_at(board, Cell { x: 12, y: 6 }).has(':')
  expect [11, 12, 13].all(x => [4, 5].all(y => glyph_at(board, Cell { x, y }).has(':')))
}

test "without color, lit rock can be told from lit sand" {
  lit = lit_glyphs(board_without_color("3"))
  expect lit.size == 84
  expect lit.count(glyph => glyph == "=:") == 24 and lit.count(glyph => glyph == " :") == 60
}

test "without color, the legend has the lit mark" {
  expect screen_without_color("")[21].map(mark => "{mark}").join("").starts_with("  : lit, ")
}
