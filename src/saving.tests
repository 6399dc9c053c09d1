// These tests run whole games on one simulated machine, which begins with an empty home folder.
import file_details
import io
import tasks
import unix
import extra/tui
import server/scenarios { HostProcess, becomes_true, read_file, start_command, write_file }
import /test/keys { lose, win }
import ./best { Best }
import ./main
import ./memory

const saved_folder: Path = "/home/maia/.local/share/backward-herd"
const saved_file = "/home/maia/.local/share/backward-herd/best.json"
const cut_short = `{"best":[`
const lost = "hermes: your new best counts weren't saved."
const waiting = "hermes: waiting for another game to finish saving. Ctrl-C gives up."

fn at_home(scene: fn()) {
  scenarios.run(
    main.main,
    autostart: false,
    settings: ["HOME=/home/maia"],
    other_programs: slow_save,
    scene,
  )
}

// Stands in for a game that stops halfway through saving a win on night 5, for as many seconds as
// it's given.
fn slow_save(_name: Str) -> u8 {
  [some(seconds)] = Env.args().map(arg => arg.to_int()) else panic("bad arguments")
  io.make_folders(saved_folder) catch _ { return 1 }
  io.update(saved_file, _ => {
    _ = tasks.sleep(Duration.from_seconds(seconds))
    copy `{"best":[{"night":5,"hidden":8}]}`.bytes
  }) catch _ {
    return 1
  }

  0
}

fn hold_file(time: Duration) -> HostProcess {
  other = start_command("{time.seconds()}", program: "slow_save")
  expect other.wait_for_exit(100ms) is none
  other
}

fn screen(game: HostProcess) -> Text {
  var pane = tui.Pane.new(80, 24, 0)
  _ = pane.push(game.terminal_output().bytes)
  pane.frame(0).text()
}

// Types the keys, and waits for the screen to show the text.
fn press(game: HostProcess, keys: Str, expected: Str) {
  game.type_text(keys)
  expect becomes_true(5s, () => screen(game).contains(expected))
}

fn new_game() -> HostProcess {
  game = start_command("", has_terminal: true)
  press(game, "", "HERMES AND THE BACKWARD HERD")
  game
}

// The text that has been printed since the screen closed.
fn printed(game: HostProcess) -> Text {
  expect game.terminal_output().contains("\x1b[?1049l")
  screen(game).trim()
}

fn quit(game: HostProcess, expected: Str = "") {
  game.type_text("q")
  expect game.wait_for_exit(5s) == 0 and printed(game) == expected
}

fn help_line(game: HostProcess) -> Text { screen(game).lines()[23] }

// As `ulimit -f 0` does.
fn refuse_writes(is_refused: Bool = true) {
  scenarios.main_host().edit_disk(disk => disk.max_file_size = if is_refused { 0 } else { 1 << 30 })
}

test "a new run has the best count, and enter begins the lowest night that isn't won"
    with scenarios {
  at_home(() => {
    first = new_game()
    expect screen(first).contains("Won 0 of 99") and not screen(first).contains("being saved")
    first.type_text("1{win}r{lose}")
    quit(first)

    second = new_game()
    expect screen(second).contains("Pieria     hid 5") and screen(second).contains("Won 1 of 99")
    press(second, "\r", "Night 2 ")
    press(second, "?1", "Night 1  The Pastures of Pieria  best 5")
    quit(second)
  })
}

test "a watched win isn't saved" with scenarios {
  at_home(() => {
    first = new_game()
    press(first, "1{lose}h{" ".repeat(120)}", "You hid 5 of 5 cattle.")
    quit(first)

    second = new_game()
    expect screen(second).contains("Pieria     hid 0") and screen(second).contains("Won 0 of 99")
    quit(second)
  })
}

// The keys for night 1's watched drive, after its first action, which is a step north.
const rest_of_drive =
  "ddddddddd ddwdzazazs z ssz szsddsaaaaassadsssdddddddddddddwwwwwddwwdwdddddddddssdsddsss"

test "a win that's taken over is saved only if the drive hadn't begun" with scenarios {
  at_home(() => {
    (keys, hidden) = each(("tw", 5), (" t", 0))
    first = new_game()
    press(first, "1{lose}h{keys}{rest_of_drive}", "You hid 5 of 5 cattle.")
    expect screen(first).contains("best {hidden}")
    quit(first)
    expect is_saved(1, hidden)
  })
}

test "ending a night that was taken over part way tries a failed save again" with scenarios {
  at_home(() => {
    game = new_game()
    scenarios.set_disk_fault(:full)
    press(game, "1{win}?", "Best counts aren't being saved.")
    scenarios.set_disk_fault(:ok)
    press(game, "\rh   t{lose}", "You hid 0 of 5 cattle.")
    expect is_saved(1, 5)
    quit(game)
  })
}

test "a night that was taken over part way says so in place of a failed save" with scenarios {
  at_home(() => {
    game = new_game()
    refuse_writes()
    press(game, "1{lose}", "Saving failed!")
    press(game, "h   t{lose}", "Taken over: no best")
    expect not screen(game).contains("failed")
    quit(game, lost)
  })
}

test "two games that are killed keep each other's counts" with scenarios {
  at_home(() => {
    (first, second) = (new_game(), new_game())
    press(first, "1{win}", "You hid 5 of 5 cattle.")
    press(second, "1{lose}", "You hid 0 of 5 cattle.")
    expect screen(second).contains("best 5")
    press(second, "?5{lose}", "You hid 0 of 8 cattle.")
    first.signal(:kill)
    second.signal(:kill)

    third = new_game()
    expect screen(third).contains("Pieria     hid 5")
    expect screen(third).contains("The Sands of Pylos         hid 0")
    quit(third)
  })
}

test "the game plays on beside a damaged file, says so, and leaves it alone" with scenarios {
  at_home(() => {
    write_file(saved_file, "moo\n")
    game = new_game()
    expect screen(game).contains("Best counts aren't being saved.")
    expect screen(game).contains("Won 0 of 99")
    press(game, "1{win}?", "Won 1 of 99")
    expect screen(game).contains("Best counts aren't being saved.")
    quit(game, lost)
    expect read_file(saved_file) == "moo\n"
  })
}

test "a disk that fills up is reported, until a later night or a quit saves what was missed"
    with scenarios {
  at_home(() => {
    first = new_game()
    scenarios.set_disk_fault(:full)
    press(first, "1{win}?", "Best counts aren't being saved.")
    scenarios.set_disk_fault(:ok)
    if each(false, true) {
      press(first, "5{lose}?", "Pylos         hid 0")
      expect not screen(first).contains("being saved")
      first.signal(:kill)
    } else {
      quit(first)
    }

    second = new_game()
    expect screen(second).contains("Won 1 of 99")
    quit(second)
  })
}

test "a game that starts on a full disk says so, and still shows the saved counts" with scenarios {
  at_home(() => {
    first = new_game()
    press(first, "\r{win}", "best 5")
    expect help_line(first).ends_with("q quit")
    quit(first)
    before = read_file(saved_file)

    refuse_writes()
    second = new_game()
    expect screen(second).contains("Won 1 of 99")
    expect screen(second).contains("Best counts aren't being saved.")
    quit(second)
    expect read_file(saved_file) == before

    refuse_writes(false)
    third = new_game()
    expect not screen(third).contains("being saved")
    quit(third)
  })
}

test "a win that can't be saved is reported on its last map, and again on quitting" with scenarios {
  at_home(() => {
    quit(new_game())
    refuse_writes()
    game = new_game()
    press(game, "\r{win}", "best 5")
    expect help_line(game)
      == " enter go on  r try again  h watch a win  ? rules  q quit        Saving failed!"
    press(game, "\r", "Night 2 ")
    expect not screen(game).contains("Saving failed!")
    quit(game, lost)
  })
}

// A game that has won night 1, after its saved file was cut short.
fn game_with_unsaved_win() -> HostProcess {
  game = new_game()
  write_file(saved_file, cut_short)
  press(game, "\r{win}", "Saving failed!")
  game
}

test "Ctrl-C reports a win that a damaged file couldn't take, and leaves the file alone"
    with scenarios {
  at_home(() => {
    game = game_with_unsaved_win()
    game.type_text("\x03")
    expect game.wait_for_exit(1s) == 130 and printed(game) == lost
    expect read_file(saved_file) == cut_short
  })
}

test "once a later night has saved the win, nothing is reported" with scenarios {
  at_home(() => {
    game = game_with_unsaved_win()
    scenarios.remove_file(saved_file)
    press(game, "\r", "Night 2 ")
    shown = game.terminal_output().size
    press(game, lose, "You hid 0 of 6 cattle.")
    expect not game.terminal_output()[shown..].contains("failed")
    expect is_saved(1, 5) and is_saved(2, 0)
    quit(game)
  })
}

test "a night with no new best warns of a full disk, but a watched one doesn't, and nothing is lost"
    with scenarios {
  at_home(() => {
    game = new_game()
    press(game, "\r{win}", "best 5")
    refuse_writes()
    press(game, "r{each(win, lose)}", "Saving failed!")
    press(game, "h", "Press space")
    press(game, " ".repeat(88), "You hid 5 of 5 cattle.")
    expect help_line(game).ends_with("q quit")
    quit(game)
  })
}

test "a count isn't reported lost if another game has saved as much" with scenarios {
  at_home(() => {
    (first, second) = (new_game(), new_game())
    press(first, "\r{win}", "best 5")
    if each(false, true) {
      refuse_writes()
    } else {
      scenarios.main_host().run_function(() => file_details.chmod(saved_folder, 0o555))
    }

    press(second, "\r{each(win, lose)}", "Saving failed!")
    quit(second)
    quit(first)
  })
}

type Trouble = no_trouble | damaged_file | full_disk | failing_disk

// Runs `scene`, and then puts the trouble right.
fn in_trouble(trouble: Trouble, scene: fn()) {
  before = read_file(saved_file) else panic("the game makes the file as it starts")
  match trouble {
    :no_trouble => {}
    :damaged_file => write_file(saved_file, cut_short)
    :full_disk => refuse_writes()
    :failing_disk => scenarios.set_disk_fault(:error, optional: true)
  }

  scene()
  refuse_writes(false)
  scenarios.set_disk_fault(:ok)
  if trouble == :damaged_file {
    expect read_file(saved_file) == cut_short
    write_file(saved_file, before)
  }
}

table Outing | number: Int | keys: Str | hidden: Int {
  win_first  | 1           | win       | 5
  lose_first | 1           | lose      | 0
  lose_fifth | 5           | lose      | 0
}

type Outings = List<(Outing, Trouble)> where it.size <= 4

table WayOut | exit_code: Int {
  quit       | 0
  ctrl_c     | 130
  hangup     | 129
  terminate  | 143
}

fn leave(game: HostProcess, way: WayOut) {
  match way {
    :quit => game.type_text("q")
    :ctrl_c => game.type_text("\x03")
    :hangup => game.signal(:hup)
    :terminate => game.signal(:term)
  }
}

test "every way out saves a win, once the damaged file has been removed" with scenarios {
  at_home(() => {
    write_file(saved_file, "moo")
    (game, way) = (new_game(), each(WayOut.all))
    press(game, "\r{win}", "Saving failed!")
    scenarios.remove_file(saved_file)
    leave(game, way)
    expect game.wait_for_exit(1s) == way.exit_code and printed(game) == ""

    next = new_game()
    expect screen(next).contains("Won 1 of 99")
    quit(next)
  })
}

test "whatever goes wrong, and however the game is left, it saves what it can and reports the rest" (
  outings: Outings,
  last_trouble: Trouble,
  way: WayOut,
) with scenarios {
  set_time_limit(120s)
  at_home(() => {
    game = new_game()
    for (outing, trouble) in outings {
      in_trouble(trouble, () => {
        press(game, "{outing.number}{outing.keys}", "You hid {outing.hidden} of")
        expect help_line(game).ends_with("Saving failed!") == (trouble != :no_trouble)
        press(game, "?", "HERMES AND THE BACKWARD HERD")
        expect screen(game).contains("aren't being saved") == (trouble != :no_trouble)
      })
    }

    in_trouble(last_trouble, () => {
      leave(game, way)
      expect game.wait_for_exit(1s) == way.exit_code
    })

    is_all_saved = outings.all(
      ((outing, _)) => (outing.hidden == 0 and is_saved(outing.number, 0))
        or is_saved(outing.number, 5)
    )
    if last_trouble == :no_trouble { expect is_all_saved }
    expect printed(game) == if is_all_saved { "" } else { lost }
  })
}

test "Ctrl-C and signals wait two seconds for another game, and no longer" with scenarios {
  at_home(() => {
    (way, is_in_time) = (each(WayOut.ctrl_c, :hangup, :terminate), each(true, false))
    game = new_game()
    in_trouble(:full_disk, () => press(game, "\r{win}", "Saving failed!"))
    other = hold_file(if is_in_time { 2s } else { 3s })
    leave(game, way)
    expect game.wait_for_exit(2100ms) == way.exit_code and other.wait_for_exit(5s) == 0
    expect is_saved(1, 5) == is_in_time and is_saved(5, 8)
    expect printed(game) == if is_in_time { "" } else { lost }
  })
}

test "a signal that interrupts a night's own save doesn't lose it, or add to the wait"
    with scenarios {
  at_home(() => {
    (game, is_in_time) = (new_game(), each(true, false))
    _ = hold_file(if is_in_time { 2s } else { 3s })
    game.type_text("\r{win}")
    scenarios.wait(100ms)
    game.signal(:term)
    expect game.wait_for_exit(2100ms) == 143 and is_saved(1, 5) == is_in_time
    expect printed(game) == if is_in_time { "" } else { lost }
  })
}

test "pressing Ctrl-C again and again doesn't skip the last try, or the report" with scenarios {
  at_home(() => {
    game = new_game()
    in_trouble(:full_disk, () => press(game, "\r{win}", "Saving failed!"))
    _ = hold_file(1m)
    game.type_text("\x03")
    for _ in 0..4 {
      scenarios.wait(300ms)
      game.signal(:int)
    }

    expect game.wait_for_exit(1s) == 130 and printed(game) == lost
  })
}

test "while another game is stuck, q waits only for an unsaved win, and says why" with scenarios {
  at_home(() => {
    other = hold_file(1m)
    idle = new_game()
    idle.type_text("q")
    expect idle.wait_for_exit(100ms) == 0 and printed(idle) == ""

    game = new_game()
    press(game, "1{win}", "Saving failed!")
    game.type_text("q")
    scenarios.wait(1s)
    expect printed(game) == waiting
    expect game.wait_for_exit(12s) is none and printed(game) == waiting
    if each(false, true) {
      game.signal(:int)
      expect game.wait_for_exit(100ms) == 130 and printed(game) == "{waiting}\n{lost}"
    } else {
      expect other.wait_for_exit(1m) == 0 and game.wait_for_exit(1s) == 0
      expect printed(game) == waiting and is_saved(1, 5) and is_saved(5, 8)
    }
  })
}

test "with nothing unsaved, every way out ends the game at once, whatever its saves have met"
    with scenarios {
  at_home(() => {
    first = new_game()
    press(first, "1{lose}", "best 0")
    quit(first)

    is_held_from_start = each(false, true)
    if is_held_from_start { _ = hold_file(1m) }
    (game, way) = (new_game(), each(WayOut.all))
    if each(false, true) {
      in_trouble(each(Trouble.all), () => press(game, "1{lose}", "You hid 0"))
    }

    if not is_held_from_start { _ = hold_file(1m) }
    leave(game, way)
    expect game.wait_for_exit(100ms) == way.exit_code and printed(game) == ""
  })
}

test "however q's wait ends, the win is saved or reported, and the wait is only explained once"
    with scenarios {
  at_home(() => {
    game = game_with_unsaved_win()
    scenarios.remove_file(saved_file)
    other = hold_file(1h)
    game.type_text("q")
    expect game.wait_for_exit(each(1s, 30s)) is none and printed(game) == waiting

    signal: unix.SignalKind? = each(none, :int, :hup, :term, :quit)
    if signal is some(sent) { game.signal(sent) }
    (trouble, is_freed) =
      (each(Trouble.no_trouble, :full_disk), signal is none or each(false, true))
    if trouble == :full_disk { refuse_writes() }
    scenarios.wait(1s)
    if is_freed { other.signal(:kill) }

    expect game.wait_for_exit(1100ms) == (signal?.exit_code() else 0)
    expect is_saved(1, 5) == (is_freed and trouble == :no_trouble and signal != :int)
    expect printed(game) == if is_saved(1, 5) { waiting } else { "{waiting}\n{lost}" }
  })
}

test "whatever fails while two games end their nights and are left, each count is saved or reported"
    with scenarios {
  set_time_limit(120s)
  at_home(() => {
    (winner, loser) = (new_game(), new_game())
    press(winner, "1{win[..win.size - 1]}", "loose 1")
    ends = simulate(() => {
      winner.type_text("w")
      loser.type_text("5{lose}")
      [(winner, WayOut.quit), (loser, WayOut.ctrl_c)].map(((game, way)) => {
        // A panic undoes the key that it happened in, and then the night may not have ended.
        has_ended = becomes_true(10s, () => screen(game).contains("You hid"))
        leave(game, way)
        game.wait_for_exit(20m) == way.exit_code and has_ended
      })
    })

    scenarios.power_loss()
    if ends[0] { expect is_saved(1, 5) or printed(winner).ends_with(lost) }
    if ends[1] { expect is_saved(5, 0) or printed(loser).ends_with(lost) }
  })
}

// Stands in for a game that ends a night and quits, so that many more races can be tried. It takes
// the night and the count, and exits with 0 if they were saved.
fn save_one() -> u8 {
  [some(number), some(hidden)] = Env.args().map(arg => arg.to_int()) else panic("bad arguments")
  var best = Best.new()
  best.raise(number, hidden)
  if memory.exchange(edit best) == :saved { return 0 }
  if memory.exchange(edit best, wait: forever) == :saved { 0 } else { 1 }
}

fn with_savers(scene: fn()) {
  scenarios.run(save_one, autostart: false, settings: ["HOME=/home/maia"], scene)
}

fn is_saved(number: Int, hidden: Int) -> Bool {
  read_file(saved_file) is some(text) and text.contains("\"night\":{number},\"hidden\":{hidden}")
}

test "a save at any point in another's loses neither count" with scenarios {
  with_savers(() => {
    if each(false, true) { _ = scenarios.run_command("2 6") }
    scenarios.check_concurrent("1 5", each("1 3", "5 0"))
  })
}

test "two saves with nothing new don't get in each other's way" with scenarios {
  with_savers(() => {
    _ = scenarios.run_command("2 6")
    scenarios.check_concurrent("2 6", each("2 1", "5 0"))
  })
}

test "whatever fails while three games save at once, no count that was saved is lost"
    with scenarios {
  with_savers(() => {
    expect scenarios.run_command("2 6").exit_code == 0
    (lower, higher, other) = simulate(() => {
      games = ["2 1", "1 5", "42 3"].map(count => start_command(count))
      codes = games.map(game => game.wait_for_exit(20m))
      (codes[0], codes[1], codes[2])
    })

    expect is_saved(2, 6) and lower is not none
    if higher == 0 { expect is_saved(1, 5) }
    if other == 0 { expect is_saved(42, 3) }

    // Nothing that's left behind stops the next game.
    expect scenarios.run_command("3 7").exit_code == 0 and is_saved(2, 6) and is_saved(3, 7)
  })
}
