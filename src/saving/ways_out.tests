// What `q`, Ctrl-C and each signal do about a best that is unsaved.
import unix
import server/scenarios { read_file, write_file }
import /test/keys { lose, win }
import ./machine {
  Trouble, WayOut, at_home, cut_short, game_with_unsaved_win, help_line, hold_file, in_trouble,
  is_saved, leave, lost, new_game, press, printed, quit, refuse_writes, saved_file, screen,
}

const waiting = "hermes: waiting for another game to finish saving. Ctrl-C gives up."

test "with nothing unsaved, every way out ends the game at once, whatever its saves have met"
    with scenarios {
  at_home(() => {
    first = new_game()
    press(first, "1{lose}", "best 0")
    quit(first)

    is_held_from_start = each(false, true)
    if is_held_from_start { _ = hold_file(1m) }
    (game, way) = (new_game(), each(WayOut.all))
    if each(false, true) {
      in_trouble(each(Trouble.all), () => press(game, "1{lose}", "You hid 0"))
    }

    if not is_held_from_start { _ = hold_file(1m) }
    leave(game, way)
    expect game.wait_for_exit(100ms) == way.exit_code and printed(game) == ""
  })
}

test "every way out saves a win, once the damaged file has been removed" with scenarios {
  at_home(() => {
    write_file(saved_file, "moo")
    (game, way) = (new_game(), each(WayOut.all))
    press(game, "\r{win}", "Saving failed!")
    scenarios.remove_file(saved_file)
    leave(game, way)
    expect game.wait_for_exit(1s) == way.exit_code and printed(game) == ""

    next = new_game()
    expect screen(next).contains("Won 1 of 99")
    quit(next)
  })
}

test "Ctrl-C reports a win that a damaged file couldn't take, and leaves the file alone"
    with scenarios {
  at_home(() => {
    game = game_with_unsaved_win()
    game.type_text("\x03")
    expect game.wait_for_exit(1s) == 130 and printed(game) == lost
    expect read_file(saved_file) == cut_short
  })
}

table Outing | number: Int | keys: Str | hidden: Int {
  win_first  | 1           | win       | 5
  lose_first | 1           | lose      | 0
  lose_fifth | 5           | lose      | 0
}

type Outings = List<(Outing, Trouble)> where it.size <= 4

test "whatever goes wrong, and however the game is left, it saves what it can and reports the rest" (
  outings: Outings,
  last_trouble: Trouble,
  way: WayOut,
) with scenarios {
  set_time_limit(120s)
  at_home(() => {
    game = new_game()
    for (outing, trouble) in outings {
      in_trouble(trouble, () => {
        press(game, "{outing.number}{outing.keys}", "You hid {outing.hidden} of")
        expect help_line(game).ends_with("Saving failed!") == (trouble != :no_trouble)
        press(game, "?", "HERMES AND THE BACKWARD HERD")
        expect screen(game).contains("aren't being saved") == (trouble != :no_trouble)
      })
    }

    in_trouble(last_trouble, () => {
      leave(game, way)
      expect game.wait_for_exit(1s) == way.exit_code
    })

    is_all_saved = outings.all(
      ((outing, _)) => (outing.hidden == 0 and is_saved(outing.number, 0))
        or is_saved(outing.number, 5)
    )
    if last_trouble == :no_trouble { expect is_all_saved }
    expect printed(game) == if is_all_saved { "" } else { lost }
  })
}

// ## While another game is stuck in a save

test "Ctrl-C and signals wait two seconds for another game, and no longer" with scenarios {
  at_home(() => {
    (way, is_in_time) = (each(WayOut.ctrl_c, :hangup, :terminate), each(true, false))
    game = new_game()
    in_trouble(:full_disk, () => press(game, "\r{win}", "Saving failed!"))
    other = hold_file(if is_in_time { 2s } else { 3s })
    leave(game, way)
    expect game.wait_for_exit(2100ms) == way.exit_code and other.wait_for_exit(5s) == 0
    expect is_saved(1, 5) == is_in_time and is_saved(5, 8)
    expect printed(game) == if is_in_time { "" } else { lost }
  })
}

test "a signal that interrupts a night's own save doesn't lose it, or add to the wait"
    with scenarios {
  at_home(() => {
    (game, is_in_time) = (new_game(), each(true, false))
    _ = hold_file(if is_in_time { 2s } else { 3s })
    game.type_text("\r{win}")
    scenarios.wait(100ms)
    game.signal(:term)
    expect game.wait_for_exit(2100ms) == 143 and is_saved(1, 5) == is_in_time
    expect printed(game) == if is_in_time { "" } else { lost }
  })
}

test "pressing Ctrl-C again and again doesn't skip the last try, or the report" with scenarios {
  at_home(() => {
    game = new_game()
    in_trouble(:full_disk, () => press(game, "\r{win}", "Saving failed!"))
    _ = hold_file(1m)
    game.type_text("\x03")
    for _ in 0..4 {
      scenarios.wait(300ms)
      game.signal(:int)
    }

    expect game.wait_for_exit(1s) == 130 and printed(game) == lost
  })
}

test "while another game is stuck, q waits only for an unsaved win, and says why" with scenarios {
  at_home(() => {
    other = hold_file(1m)
    idle = new_game()
    idle.type_text("q")
    expect idle.wait_for_exit(100ms) == 0 and printed(idle) == ""

    game = new_game()
    press(game, "1{win}", "Saving failed!")
    game.type_text("q")
    scenarios.wait(1s)
    expect printed(game) == waiting
    expect game.wait_for_exit(12s) is none and printed(game) == waiting
    if each(false, true) {
      game.signal(:int)
      expect game.wait_for_exit(100ms) == 130 and printed(game) == "{waiting}\n{lost}"
    } else {
      expect other.wait_for_exit(1m) == 0 and game.wait_for_exit(1s) == 0
      expect printed(game) == waiting and is_saved(1, 5) and is_saved(5, 8)
    }
  })
}

test "however q's wait ends, the win is saved or reported, and the wait is only explained once"
    with scenarios {
  at_home(() => {
    game = game_with_unsaved_win()
    scenarios.remove_file(saved_file)
    other = hold_file(1h)
    game.type_text("q")
    expect game.wait_for_exit(each(1s, 30s)) is none and printed(game) == waiting

    signal: unix.SignalKind? = each(none, :int, :hup, :term, :quit)
    if signal is some(sent) { game.signal(sent) }
    (trouble, is_freed) =
      (each(Trouble.no_trouble, :full_disk), signal is none or each(false, true))
    if trouble == :full_disk { refuse_writes() }
    scenarios.wait(1s)
    if is_freed { other.signal(:kill) }

    expect game.wait_for_exit(1100ms) == (signal?.exit_code() else 0)
    expect is_saved(1, 5) == (is_freed and trouble == :no_trouble and signal != :int)
    expect printed(game) == if is_saved(1, 5) { waiting } else { "{waiting}\n{lost}" }
  })
}
