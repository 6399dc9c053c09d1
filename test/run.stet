// Types into the built program, PROGRAM, on a terminal of its own, and checks what it draws.
import exec
import io
import net
import settings
import tasks
import extra/tui
import ./keys { lose, win }

const saved_file: Path = ".local/share/backward-herd/best.json"

// Plays the program's output on `screen`, which is a terminal emulator, until that shows `text`.
fn wait_for(terminal: net.Conn, edit screen: tui.Pane, text: Str) {
  while not screen.frame(0).text().contains(text) {
    output = tasks.limit_waits(10s, () => terminal.next()) catch _ { none }
    _ = screen.push(output else panic("it didn't show {text}, but {screen.frame(0).text()}"))
  }
}

fn start_game(take limits: List<exec.ResourceLimit> = []) -> (exec.Child, net.ConnId) {
  program = settings.program("PROGRAM") else panic("PROGRAM isn't set")
  options = exec.Start {
    input: :terminal,
    output: :terminal,
    error: :terminal,
    rows: 24,
    columns: 80,
    limits,
    // The script's own folder is empty, and keeps the game away from the real best counts.
    settings: [exec.EnvVar { name: "HOME", value: "." }],
    input_permit: exec.any_input(),
  }

  :started(child) = exec.start(program, options) else panic("it didn't start")
  terminal = Exec.stream(child, :input) else panic("it has no terminal")
  (child, terminal)
}

fn check_clean_end(child: exec.Child, terminal: net.Conn) {
  // Read to the end, since it can't end while the terminal's buffer is full.
  while tasks.limit_waits(10s, () => terminal.next()) is not none {}
  if not exec.wait_for_end(child) is :exited(0) { panic("it didn't end cleanly") }
}

fn check_saved(expected: Str) {
  saved = io.read_text(saved_file).trim()
  if saved != expected { panic("it saved {saved}") }
}

fn play_nights() {
  (child, terminal) = start_game()
  var screen = tui.Pane.new(80, 24, 0)
  wait_for(terminal, edit screen, "HERMES AND THE BACKWARD HERD")
  terminal.add("\rd ".bytes)
  wait_for(terminal, edit screen, "The herd walks BACKWARD.")

  // Hermes stands still until Apollo has taken back the whole herd.
  terminal.add(lose.bytes)
  wait_for(terminal, edit screen, "You hid 0 of 5 cattle. Apollo took back 5.")
  wait_for(terminal, edit screen, "━")
  terminal.add("\r".bytes)
  wait_for(terminal, edit screen, "Night 2")

  // The last night has the largest herd.
  terminal.add("?n99\r{lose}h{" ".repeat(250)}".bytes)
  wait_for(terminal, edit screen, "You hid 8 of 8 cattle.")

  // Its drive is taken over, and the herd is then left to Apollo.
  terminal.add("h   ".bytes)
  wait_for(terminal, edit screen, "t take over")
  terminal.add("t ".bytes)
  wait_for(terminal, edit screen, "The herd walks BACKWARD.")
  terminal.add(lose.bytes)
  wait_for(terminal, edit screen, "You hid 0 of 8 cattle.")
  terminal.add("q".bytes)
  check_clean_end(child, terminal)
  check_saved(`{"best":[{"night":1,"hidden":0},{"night":99,"hidden":0}]}`)
}

// As under `ulimit -f 0`.
fn win_with_no_room() {
  before = io.read_text(saved_file)
  (child, terminal) = start_game([exec.ResourceLimit { resource: :file_size, soft: 0, hard: 0 }])
  var screen = tui.Pane.new(80, 24, 0)
  wait_for(terminal, edit screen, "Best counts aren't being saved.")
  terminal.add("1{win}".bytes)
  wait_for(terminal, edit screen, "Saving failed!")
  terminal.add("q".bytes)
  wait_for(terminal, edit screen, "hermes: your new best counts weren't saved.")
  check_clean_end(child, terminal)
  check_saved(before.trim())
}

fn close_terminal_on_unsaved_win() {
  io.save(saved_file, "moo")
  (child, terminal) = start_game()
  var screen = tui.Pane.new(80, 24, 0)
  wait_for(terminal, edit screen, "Best counts aren't being saved.")
  terminal.add("1{win}".bytes)
  wait_for(terminal, edit screen, "Saving failed!")
  io.remove(saved_file)
  Net.close(terminal.into_owner())
  ending = tasks.limit_waits(10s, () => exec.wait_for_end(child))
  if ending is not :killed(1) { panic("it didn't end by SIGHUP") }
  check_saved(`{"best":[{"night":1,"hidden":5}]}`)
}

fn main() {
  play_nights()
  win_with_no_room()
  close_terminal_on_unsaved_win()
}
