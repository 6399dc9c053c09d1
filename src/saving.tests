// These tests run whole games on one simulated machine, which begins with an empty home folder.
import extra/tui
import server/scenarios { HostProcess, becomes_true, read_file, start_command, write_file }
import ./main

const win = "dddddddzsdzddssdadwccdsasaassaasssdddddddddddddwwwwwdwwddwddddddzsddsdsssddsw"
const lose = "z".repeat(70)
const saved_file = "/home/maia/.local/share/backward-herd/best.json"

fn at_home(scene: fn()) {
  scenarios.run(main.main, autostart: false, settings: ["HOME=/home/maia"], scene)
}

fn screen(game: HostProcess) -> Text {
  var pane = tui.Pane.new(80, 24, 0)
  _ = pane.push(game.terminal_output().bytes)
  pane.frame(0).text()
}

// Types the keys, and waits for the screen to show the text.
fn press(game: HostProcess, keys: Str, expected: Str) {
  game.type_text(keys)
  expect becomes_true(5s, () => screen(game).contains(expected))
}

fn new_game() -> HostProcess {
  game = start_command("", has_terminal: true)
  press(game, "", "HERMES AND THE BACKWARD HERD")
  game
}

fn quit(game: HostProcess) {
  game.type_text("q")
  expect game.wait_for_exit(5s) == 0
}

test "a new run has the best count, and enter begins the lowest night that isn't won"
    with scenarios {
  at_home(() => {
    first = new_game()
    expect screen(first).contains("Won 0 of 99") and not screen(first).contains("being saved")
    first.type_text("1{win}r{lose}")
    quit(first)

    second = new_game()
    expect screen(second).contains("Pieria     hid 5") and screen(second).contains("Won 1 of 99")
    press(second, "\r", "Night 2 ")
    press(second, "?1", "Night 1  The Pastures of Pieria  best 5")
    quit(second)
  })
}

test "a watched win isn't saved" with scenarios {
  at_home(() => {
    first = new_game()
    press(first, "1{lose}h{" ".repeat(120)}", "You hid 5 of 5 cattle.")
    quit(first)

    second = new_game()
    expect screen(second).contains("Pieria     hid 0") and screen(second).contains("Won 0 of 99")
    quit(second)
  })
}

test "two games that are killed keep each other's counts" with scenarios {
  at_home(() => {
    (first, second) = (new_game(), new_game())
    press(first, "1{win}", "You hid 5 of 5 cattle.")
    press(second, "1{lose}", "You hid 0 of 5 cattle.")
    expect screen(second).contains("best 5")
    press(second, "?5{lose}", "You hid 0 of 8 cattle.")
    first.signal(:kill)
    second.signal(:kill)

    third = new_game()
    expect screen(third).contains("Pieria     hid 5")
    expect screen(third).contains("The Sands of Pylos         hid 0")
    quit(third)
  })
}

test "the game plays on beside a damaged file, says so, and leaves it alone" with scenarios {
  at_home(() => {
    write_file(saved_file, "moo\n")
    game = new_game()
    expect screen(game).contains("Best counts aren't being saved.")
    expect screen(game).contains("Won 0 of 99")
    press(game, "1{win}?", "Won 1 of 99")
    expect screen(game).contains("Best counts aren't being saved.")
    quit(game)
    expect read_file(saved_file) == "moo\n"
  })
}

test "a disk that fills up is reported, until a later night saves what was missed" with scenarios {
  at_home(() => {
    first = new_game()
    scenarios.set_disk_fault(:full)
    press(first, "1{win}?", "Best counts aren't being saved.")
    scenarios.set_disk_fault(:ok)
    press(first, "5{lose}?", "Pylos         hid 0")
    expect not screen(first).contains("being saved")
    quit(first)

    second = new_game()
    expect screen(second).contains("Won 1 of 99")
    quit(second)
  })
}
