// Helpers for the tests in this folder, which run whole games on one simulated machine. It begins
// with an empty home folder.
import io
import tasks
import extra/tui
import server/scenarios { HostProcess, becomes_true, read_file, start_command, write_file }
import /src/main
import /test/keys { win }

pub const home = "HOME=/home/maia"
pub const saved_folder: Path = "/home/maia/.local/share/backward-herd"
pub const saved_file = "/home/maia/.local/share/backward-herd/best.json"
pub const cut_short = `{"best":[`
pub const lost = "hermes: your new best counts weren't saved."

pub fn at_home(scene: fn()) {
  scenarios.run(main.main, autostart: false, settings: [home], other_programs: slow_save, scene)
}

pub fn is_saved(number: Int, hidden: Int) -> Bool {
  read_file(saved_file) is some(text) and text.contains("\"night\":{number},\"hidden\":{hidden}")
}

// ## Playing

pub fn new_game() -> HostProcess {
  game = start_command("", has_terminal: true)
  press(game, "", "HERMES AND THE BACKWARD HERD")
  game
}

pub fn screen(game: HostProcess) -> Text {
  var pane = tui.Pane.new(80, 24, 0)
  _ = pane.push(game.terminal_output().bytes)
  pane.frame(0).text()
}

pub fn help_line(game: HostProcess) -> Text { screen(game).lines()[23] }

// Types the keys, and waits for the screen to show the text.
pub fn press(game: HostProcess, keys: Str, expected: Str) {
  game.type_text(keys)
  expect becomes_true(5s, () => screen(game).contains(expected))
}

// The text that has been printed since the screen closed.
pub fn printed(game: HostProcess) -> Text {
  expect game.terminal_output().contains("\x1b[?1049l")
  screen(game).trim()
}

pub fn quit(game: HostProcess, expected: Str = "") {
  game.type_text("q")
  expect game.wait_for_exit(5s) == 0 and printed(game) == expected
}

pub table WayOut | exit_code: Int {
  quit           | 0
  ctrl_c         | 130
  hangup         | 129
  terminate      | 143
}

pub fn leave(game: HostProcess, way: WayOut) {
  match way {
    :quit => game.type_text("q")
    :ctrl_c => game.type_text("\x03")
    :hangup => game.signal(:hup)
    :terminate => game.signal(:term)
  }
}

// ## What can go wrong

// As `ulimit -f 0` does.
pub fn refuse_writes(is_refused: Bool = true) {
  scenarios.main_host().edit_disk(disk => disk.max_file_size = if is_refused { 0 } else { 1 << 30 })
}

pub type Trouble = no_trouble | damaged_file | full_disk | failing_disk

// Runs `scene`, and then puts the trouble right.
pub fn in_trouble(trouble: Trouble, scene: fn()) {
  before = read_file(saved_file) else panic("the game makes the file as it starts")
  match trouble {
    :no_trouble => {}
    :damaged_file => write_file(saved_file, cut_short)
    :full_disk => refuse_writes()
    :failing_disk => scenarios.set_disk_fault(:error, optional: true)
  }

  scene()
  refuse_writes(false)
  scenarios.set_disk_fault(:ok)
  if trouble == :damaged_file {
    expect read_file(saved_file) == cut_short
    write_file(saved_file, before)
  }
}

// A game that has won night 1, after its saved file was cut short.
pub fn game_with_unsaved_win() -> HostProcess {
  game = new_game()
  write_file(saved_file, cut_short)
  press(game, "\r{win}", "Saving failed!")
  game
}

pub fn hold_file(time: Duration) -> HostProcess {
  other = start_command("{time.seconds()}", program: "slow_save")
  expect other.wait_for_exit(100ms) is none
  other
}

// Stands in for a game that stops halfway through saving a win on night 5, for as many seconds as
// it's given.
fn slow_save(_name: Str) -> u8 {
  [some(seconds)] = Env.args().map(arg => arg.to_int()) else panic("bad arguments")
  io.make_folders(saved_folder) catch _ { return 1 }
  io.update(saved_file, _ => {
    _ = tasks.sleep(Duration.from_seconds(seconds))
    copy `{"best":[{"night":5,"hidden":8}]}`.bytes
  }) catch _ {
    return 1
  }

  0
}
