// Types into the built program, PROGRAM, on a terminal of its own, and checks what it draws.
import exec
import io
import net
import settings
import tasks
import extra/tui
import ./keys { lose, win }

const saved_file: Path = ".local/share/backward-herd/best.json"
const not_saving = "Best counts aren't being saved."

// `screen` is a terminal emulator, which is given all that the game has drawn so far.
type Game { child: exec.Child, terminal: net.ConnId, screen: tui.Pane }

// Starts the game, and waits for its rules page to show `greeting`.
fn Game.start(greeting: Str, take limits: List<exec.ResourceLimit> = []) -> Game {
  program = settings.program("PROGRAM") else panic("PROGRAM isn't set")
  options = exec.Start {
    input: :terminal,
    output: :terminal,
    error: :terminal,
    rows: 24,
    columns: 80,
    limits,
    // The script's own folder is empty, and keeps the game away from the real best counts.
    settings: [exec.EnvVar { name: "HOME", value: "." }],
    input_permit: exec.any_input(),
  }

  :started(child) = exec.start(program, options) else panic("it didn't start")
  terminal = Exec.stream(child, :input) else panic("it has no terminal")
  var game = Game { child, terminal, screen: tui.Pane.new(80, 24, 0) }
  game.wait_for(greeting)
  game
}

fn Game.wait_for(edit self, text: Str) {
  while not @screen.frame(0).text().contains(text) {
    output = tasks.limit_waits(10s, () => @terminal.next()) catch _ { none }
    _ = @screen.push(output else panic("it didn't show {text}, but {@screen.frame(0).text()}"))
  }
}

// Types the keys, and waits for the screen to show the text.
fn Game.press(edit self, keys: Str, expected: Str) {
  @terminal.add(keys.bytes)
  @wait_for(expected)
}

fn Game.quit(edit self, farewell: Str = "") {
  @press("q", farewell)

  // Read to the end, since it can't end while the terminal's buffer is full.
  while tasks.limit_waits(10s, () => @terminal.next()) is not none {}
  if not exec.wait_for_end(@child) is :exited(0) { panic("it didn't end cleanly") }
}

fn check_saved(expected: Str) {
  saved = io.read_text(saved_file).trim()
  if saved != expected { panic("it saved {saved}") }
}

fn play_nights() {
  var game = Game.start("HERMES AND THE BACKWARD HERD")
  game.press("\rd ", "The herd walks BACKWARD.")

  // Hermes stands still until Apollo has taken back the whole herd.
  game.press(lose, "You hid 0 of 5 cattle. Apollo took back 5.")
  game.wait_for("━")
  game.press("\r", "Night 2")

  // The last night has the largest herd.
  game.press("?n99\r{lose}h{" ".repeat(250)}", "You hid 8 of 8 cattle.")

  // Its drive is taken over, and the herd is then left to Apollo.
  game.press("h   ", "t take over")
  game.press("t ", "The herd walks BACKWARD.")
  game.press(lose, "You hid 0 of 8 cattle.")
  game.quit()
  check_saved(`{"best":[{"night":1,"hidden":0},{"night":99,"hidden":0}]}`)
}

// As under `ulimit -f 0`.
fn win_with_no_room() {
  before = io.read_text(saved_file)
  var game = Game.start(not_saving, [exec.ResourceLimit { resource: :file_size, soft: 0, hard: 0 }])
  game.press("1{win}", "Saving failed!")
  game.quit("hermes: your new best counts weren't saved.")
  check_saved(before.trim())
}

fn close_terminal_on_unsaved_win() {
  io.save(saved_file, "moo")
  var game = Game.start(not_saving)
  game.press("1{win}", "Saving failed!")
  io.remove(saved_file)
  Game { child, terminal, .. } = take game
  Net.close(terminal.into_owner())
  ending = tasks.limit_waits(10s, () => exec.wait_for_end(child))
  if ending is not :killed(1) { panic("it didn't end by SIGHUP") }
  check_saved(`{"best":[{"night":1,"hidden":5}]}`)
}

fn main() {
  play_nights()
  win_with_no_room()
  close_terminal_on_unsaved_win()
}
