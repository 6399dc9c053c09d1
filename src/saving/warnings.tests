// What the player is told when saving fails, and when they are told nothing.
import file_details
import server/scenarios { read_file, write_file }
import /test/keys { lose, win }
import ./machine {
  at_home, game_with_unsaved_win, help_line, is_saved, lost, new_game, press, quit, refuse_writes,
  saved_file, saved_folder, screen,
}

test "the game plays on beside a damaged file, says so, and leaves it alone" with scenarios {
  at_home(() => {
    write_file(saved_file, "moo\n")
    game = new_game()
    expect screen(game).contains("Best counts aren't being saved.")
    expect screen(game).contains("Won 0 of 99")
    press(game, "1{win}?", "Won 1 of 99")
    expect screen(game).contains("Best counts aren't being saved.")
    quit(game, lost)
    expect read_file(saved_file) == "moo\n"
  })
}

test "a game that starts on a full disk says so, and still shows the saved counts" with scenarios {
  at_home(() => {
    first = new_game()
    press(first, "\r{win}", "best 5")
    expect help_line(first).ends_with("q quit")
    quit(first)
    before = read_file(saved_file)

    refuse_writes()
    second = new_game()
    expect screen(second).contains("Won 1 of 99")
    expect screen(second).contains("Best counts aren't being saved.")
    quit(second)
    expect read_file(saved_file) == before

    refuse_writes(false)
    third = new_game()
    expect not screen(third).contains("being saved")
    quit(third)
  })
}

test "a disk that fills up is reported, until a later night or a quit saves what was missed"
    with scenarios {
  at_home(() => {
    first = new_game()
    scenarios.set_disk_fault(:full)
    press(first, "1{win}?", "Best counts aren't being saved.")
    scenarios.set_disk_fault(:ok)
    if each(false, true) {
      press(first, "5{lose}?", "Pylos         hid 0")
      expect not screen(first).contains("being saved")
      first.signal(:kill)
    } else {
      quit(first)
    }

    second = new_game()
    expect screen(second).contains("Won 1 of 99")
    quit(second)
  })
}

test "a win that can't be saved is reported on its last map, and again on quitting" with scenarios {
  at_home(() => {
    quit(new_game())
    refuse_writes()
    game = new_game()
    press(game, "\r{win}", "best 5")
    expect help_line(game)
      == " enter go on  r try again  h watch a win  ? rules  q quit        Saving failed!"
    press(game, "\r", "Night 2 ")
    expect not screen(game).contains("Saving failed!")
    quit(game, lost)
  })
}

test "a night with no new best warns of a full disk, but a watched one doesn't, and nothing is lost"
    with scenarios {
  at_home(() => {
    game = new_game()
    press(game, "\r{win}", "best 5")
    refuse_writes()
    press(game, "r{each(win, lose)}", "Saving failed!")
    press(game, "h", "Press space")
    press(game, " ".repeat(88), "You hid 5 of 5 cattle.")
    expect help_line(game).ends_with("q quit")
    quit(game)
  })
}

test "a night that was taken over part way says so in place of a failed save" with scenarios {
  at_home(() => {
    game = new_game()
    refuse_writes()
    press(game, "1{lose}", "Saving failed!")
    press(game, "h   t{lose}", "Taken over: no best")
    expect not screen(game).contains("failed")
    quit(game, lost)
  })
}

test "once a later night has saved the win, nothing is reported" with scenarios {
  at_home(() => {
    game = game_with_unsaved_win()
    scenarios.remove_file(saved_file)
    press(game, "\r", "Night 2 ")
    shown = game.terminal_output().size
    press(game, lose, "You hid 0 of 6 cattle.")
    expect not game.terminal_output()[shown..].contains("failed")
    expect is_saved(1, 5) and is_saved(2, 0)
    quit(game)
  })
}

test "a count isn't reported lost if another game has saved as much" with scenarios {
  at_home(() => {
    (first, second) = (new_game(), new_game())
    press(first, "\r{win}", "best 5")
    if each(false, true) {
      refuse_writes()
    } else {
      scenarios.main_host().run_function(() => file_details.chmod(saved_folder, 0o555))
    }

    press(second, "\r{each(win, lose)}", "Saving failed!")
    quit(second)
    quit(first)
  })
}
