// Which counts are saved, and what a later game makes of them.
import server/scenarios { read_file, write_file }
import /test/keys { lose, win }
import ./machine { at_home, is_saved, new_game, press, quit, saved_file, screen }

test "a new run has the best count, and enter begins the lowest night that isn't won"
    with scenarios {
  at_home(() => {
    first = new_game()
    expect screen(first).contains("Won 0 of 99") and not screen(first).contains("being saved")
    first.type_text("1{win}r{lose}")
    quit(first)

    second = new_game()
    expect screen(second).contains("Pieria     hid 5") and screen(second).contains("Won 1 of 99")
    press(second, "\r", "Night 2 ")
    press(second, "?1", "Night 1  The Pastures of Pieria  best 5")
    quit(second)
  })
}

test "a file that lists a night twice has its higher count, and is written again in order"
    with scenarios {
  at_home(() => {
    write_file(
      saved_file,
      `{"best": [{"night": 2, "hidden": 6}, {"night": 1, "hidden": 5}, {"night": 2, "hidden": 3}]}`,
    )
    game = new_game()
    expect screen(game).contains("2 The Meadows of Onchestus   hid 6")
    expect screen(game).contains("Won 2 of 99") and not screen(game).contains("being saved")
    expect read_file(saved_file)
      == `{"best":[{"night":1,"hidden":5},{"night":2,"hidden":6}]}` + "\n"
    press(game, "\r", "Night 3 ")
    quit(game)
  })
}

test "once the story is won, a new run lists the wild night that enter begins" with scenarios {
  at_home(() => {
    counts = [(1, 5), (2, 6), (3, 7), (4, 7), (5, 8), (6, 4)].map(
      ((night, hidden)) => "\{\"night\":{night},\"hidden\":{hidden}}"
    )
    write_file(saved_file, "\{\"best\":[{counts.join(",")}]}")
    game = new_game()
    expect screen(game).contains("Won 5 of 99")
    expect screen(game).lines()[17].contains("5 The Sands of Pylos")
    expect screen(game).lines()[18].contains(" 6 The Wilds of Arcadia       hid 4")
    press(game, "\r", "Night 6 ")
    expect screen(game).lines()[0].contains("best 4")
      and screen(game).lines()[0].contains("loose 5")
    quit(game)
  })
}

test "a watched win isn't saved" with scenarios {
  at_home(() => {
    first = new_game()
    press(first, "1{lose}h{" ".repeat(120)}", "You hid 5 of 5 cattle.")
    quit(first)

    second = new_game()
    expect screen(second).contains("Pieria     hid 0") and screen(second).contains("Won 0 of 99")
    quit(second)
  })
}

// The keys for night 1's watched drive, after its first action, which is a step north.
const rest_of_drive =
  "ddddddddd ddwdzazazs z ssz szsddsaaaaassadsssdddddddddddddwwwwwddwwdwdddddddddssdsddsss"

test "a win that's taken over is saved only if the drive hadn't begun" with scenarios {
  at_home(() => {
    (keys, hidden) = each(("tw", 5), (" t", 0))
    first = new_game()
    press(first, "1{lose}h{keys}{rest_of_drive}", "You hid 5 of 5 cattle.")
    expect screen(first).contains("best {hidden}")
    quit(first)
    expect is_saved(1, hidden)
  })
}

test "ending a night that was taken over part way tries a failed save again" with scenarios {
  at_home(() => {
    game = new_game()
    scenarios.set_disk_fault(:full)
    press(game, "1{win}?", "Best counts aren't being saved.")
    scenarios.set_disk_fault(:ok)
    press(game, "\rh   t{lose}", "You hid 0 of 5 cattle.")
    expect is_saved(1, 5)
    quit(game)
  })
}

test "two games that are killed keep each other's counts" with scenarios {
  at_home(() => {
    (first, second) = (new_game(), new_game())
    press(first, "1{win}", "You hid 5 of 5 cattle.")
    press(second, "1{lose}", "You hid 0 of 5 cattle.")
    expect screen(second).contains("best 5")
    press(second, "?5{lose}", "You hid 0 of 8 cattle.")
    first.signal(:kill)
    second.signal(:kill)

    third = new_game()
    expect screen(third).contains("Pieria     hid 5")
    expect screen(third).contains("The Sands of Pylos         hid 0")
    quit(third)
  })
}
