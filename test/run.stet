// Types into the built program, PROGRAM, on a terminal of its own, and checks what it draws.
import exec
import file_details
import io
import net
import settings
import tasks
import extra/tui
import ./keys { lose, win }

// The script's own folder is empty, and keeps the game away from the real best counts.
const home = exec.EnvVar { name: "HOME", value: "." }
const saved_folder: Path = ".local/share/backward-herd"
const saved_file: Path = ".local/share/backward-herd/best.json"
const second_night_won = `{"best":[{"night":2,"hidden":6}]}`
const not_saving = "Best counts aren't being saved."

fn program() -> Path { settings.path("PROGRAM") else panic("PROGRAM isn't set") }

// `screen` is a terminal emulator, which is given all that the game has drawn so far.
type Game { child: exec.Child, terminal: net.ConnId, screen: tui.Pane }

// Starts the game, and waits for its rules page to show `greeting`.
fn Game.start(greeting: Str, take limits: List<exec.ResourceLimit> = []) -> Game {
  options = exec.Start {
    input: :terminal,
    output: :terminal,
    error: :terminal,
    rows: 24,
    columns: 80,
    limits,
    settings: [home],
    input_permit: exec.any_input(),
  }

  :started(child) = exec.start("{program()}", options) else panic("it didn't start")
  terminal = Exec.stream(child, :input) else panic("it has no terminal")
  var game = Game { child, terminal, screen: tui.Pane.new(80, 24, 0) }
  game.wait_for(greeting)
  game
}

fn Game.shows(self, text: Str) -> Bool { @screen.frame(0).text().contains(text) }

fn Game.wait_for(edit self, text: Str) {
  while not @shows(text) {
    output = tasks.limit_waits(10s, () => @terminal.next()) catch _ { none }
    _ = @screen.push(output else panic("it didn't show {text}, but {@screen.frame(0).text()}"))
  }
}

// Types the keys, and waits for the screen to show the text.
fn Game.press(edit self, keys: Str, expected: Str) {
  @terminal.add(keys.bytes)
  @wait_for(expected)
}

fn Game.quit(edit self, farewell: Str = "") {
  @press("q", farewell)

  // Read to the end, since it can't end while the terminal's buffer is full.
  while tasks.limit_waits(10s, () => @terminal.next()) is not none {}
  if not exec.wait_for_end(@child) is :exited(0) { panic("it didn't end cleanly") }
}

fn check_saved(expected: Str, file: Path = saved_file) {
  saved = io.read_text(file).trim()
  if saved != expected { panic("it saved {saved}") }
}

fn answer_arguments() {
  options = exec.Start { settings: [home] }
  help = exec.run("{program()} --help", options, timeout: 10s)
  if help.status is not :exited(0) or not help.unchecked_output.starts_with("usage: hermes") {
    panic("it gave no help")
  }

  refusal = exec.run("{program()} 42", options, timeout: 10s)
  if refusal.status is not :exited(2)
      or refusal.error != "hermes: it doesn't take any operands (see --help)\n".bytes {
    panic("it didn't refuse an operand")
  }

  if not io.list_names(".").is_empty() { panic("it wrote in the home folder") }
}

fn play_nights() {
  var game = Game.start("HERMES AND THE BACKWARD HERD")
  game.press("\rd ", "The herd walks BACKWARD.")

  // Hermes stands still until Apollo has taken back the whole herd.
  game.press(lose, "You hid 0 of 5 cattle. Apollo took back 5.")
  game.wait_for("━")
  game.press("\r", "Night 2")

  // The last night has the largest herd.
  game.press("?n99\r{lose}h{" ".repeat(250)}", "You hid 8 of 8 cattle.")

  // Its drive is taken over, and the herd is then left to Apollo.
  game.press("h   ", "t take over")
  game.press("t ", "The herd walks BACKWARD.")
  game.press(lose, "You hid 0 of 8 cattle.")
  game.quit()
  check_saved(`{"best":[{"night":1,"hidden":0},{"night":99,"hidden":0}]}`)
}

// As under `ulimit -f 0`.
fn win_with_no_room() {
  before = io.read_text(saved_file)
  var game = Game.start(not_saving, [exec.ResourceLimit { resource: :file_size, soft: 0, hard: 0 }])
  game.press("1{win}", "Saving failed!")
  game.quit("hermes: your new best counts weren't saved.")
  check_saved(before.trim())
}

fn close_terminal_on_unsaved_win() {
  io.save(saved_file, "moo")
  var game = Game.start(not_saving)
  game.press("1{win}", "Saving failed!")
  io.remove(saved_file)
  Game { child, terminal, .. } = take game
  Net.close(terminal.into_owner())
  ending = tasks.limit_waits(10s, () => exec.wait_for_end(child))
  if ending is not :killed(1) { panic("it didn't end by SIGHUP") }
  check_saved(`{"best":[{"night":1,"hidden":5}]}`)
}

// The limits in package.stet don't let a link lead out of the game's folder.
fn ignore_linked_file() {
  io.remove(saved_file)
  io.make_folders("dotfiles")
  io.save("dotfiles/best.json", second_night_won)
  file_details.make_symlink("../../../dotfiles/best.json", saved_file)
  var game = Game.start(not_saving)
  game.wait_for("Won 0 of 99")
  game.quit()
  if file_details.link_target(saved_file) != "../../../dotfiles/best.json".bytes
      or io.read_text("dotfiles/best.json") != second_night_won {
    panic("it changed the link or its file")
  }
}

fn use_linked_folder() {
  io.remove_tree(saved_folder)
  io.make_folders("dotfiles")
  io.save("dotfiles/best.json", second_night_won)
  file_details.make_symlink("../../dotfiles", saved_folder)
  var game = Game.start("Won 1 of 99")
  game.wait_for("q quit")  // This is the last line, so any warning has been drawn.
  if game.shows(not_saving) { panic("it warned of a linked folder") }
  game.press("1{win}", "You hid 5 of 5 cattle.")
  game.quit()
  check_saved(`{"best":[{"night":1,"hidden":5},{"night":2,"hidden":6}]}`, "dotfiles/best.json")
}

fn main() {
  answer_arguments()
  play_nights()
  win_with_no_room()
  close_terminal_on_unsaved_win()
  ignore_linked_file()
  use_linked_folder()
}
