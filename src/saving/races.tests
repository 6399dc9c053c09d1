// Games that save at the same time, with and without faults.
import server/scenarios { becomes_true, start_command }
import /src/best { Best }
import /src/memory
import /test/keys { lose, win }
import ./machine { WayOut, at_home, home, is_saved, leave, lost, new_game, press, printed, screen }

// Stands in for a game that ends a night and quits, so that many more races can be tried. It takes
// the night and the count, and exits with 0 if they were saved.
fn save_one() -> u8 {
  [some(number), some(hidden)] = Env.args().map(arg => arg.to_int()) else panic("bad arguments")
  var best = Best.new()
  best.raise(number, hidden)
  if memory.exchange(edit best) == :saved { return 0 }
  if memory.exchange(edit best, wait: forever) == :saved { 0 } else { 1 }
}

fn with_savers(scene: fn()) {
  scenarios.run(save_one, autostart: false, settings: [home], scene)
}

test "a save at any point in another's loses neither count" with scenarios {
  with_savers(() => {
    if each(false, true) { _ = scenarios.run_command("2 6") }
    scenarios.check_concurrent("1 5", each("1 3", "5 0"))
  })
}

test "two saves with nothing new don't get in each other's way" with scenarios {
  with_savers(() => {
    _ = scenarios.run_command("2 6")
    scenarios.check_concurrent("2 6", each("2 1", "5 0"))
  })
}

test "whatever fails while three games save at once, no count that was saved is lost"
    with scenarios {
  with_savers(() => {
    expect scenarios.run_command("2 6").exit_code == 0
    (lower, higher, other) = simulate(() => {
      games = ["2 1", "1 5", "42 3"].map(count => start_command(count))
      codes = games.map(game => game.wait_for_exit(20m))
      (codes[0], codes[1], codes[2])
    })

    expect is_saved(2, 6) and lower is not none
    if higher == 0 { expect is_saved(1, 5) }
    if other == 0 { expect is_saved(42, 3) }

    // Nothing that's left behind stops the next game.
    expect scenarios.run_command("3 7").exit_code == 0 and is_saved(2, 6) and is_saved(3, 7)
  })
}

test "whatever fails while two games end their nights and are left, each count is saved or reported"
    with scenarios {
  set_time_limit(120s)
  at_home(() => {
    (winner, loser) = (new_game(), new_game())
    press(winner, "1{win[..win.size - 1]}", "loose 1")
    ends = simulate(() => {
      winner.type_text("w")
      loser.type_text("5{lose}")
      [(winner, WayOut.quit), (loser, WayOut.ctrl_c)].map(((game, way)) => {
        // A panic undoes the key that it happened in, and then the night may not have ended.
        has_ended = becomes_true(10s, () => screen(game).contains("You hid"))
        leave(game, way)
        game.wait_for_exit(20m) == way.exit_code and has_ended
      })
    })

    scenarios.power_loss()
    if ends[0] { expect is_saved(1, 5) or printed(winner).ends_with(lost) }
    if ends[1] { expect is_saved(5, 0) or printed(loser).ends_with(lost) }
  })
}
