// hermes
//
// Runs the game on the terminal until the player quits.
import cli
import io
import screen_io { ScreenIo }
import sockets
import terminal
import extra/term_ui as ui
import ./app { App }
import ./leaving { time_to_stop }
import ./view

// Hermes and the Backward Herd: hide Apollo's cattle, and make their tracks lie to him.
data Options is cli.Cli {}

// Takes over the terminal, runs the view until it ends, and then puts the terminal back.
fn run_on_screen(edit app: App) -> ui.Ending {
  (ending, _) = terminal.full_screen(time_to_stop, screen => with ScreenIo = screen.io() {
    ui.run(edit app, (edit draft, edit provider) => with ui.View = edit provider {
      view.show(edit draft)

      // This comes before the screen is painted, so a count that the player sees has been saved,
      // or the screen says that it hasn't.
      draft.save_if_due()
    })
  })

  ending
}

// Returns the exit status. Ctrl-C and the signals all end the screen as `:interrupted`.
fn play(edit app: App) -> u8 {
  ending = run_on_screen(edit app) catch e {
    leaving.save_unsaved(edit app, :interrupted)
    return io.report(1, "hermes: can't use the terminal: {e}")
  }

  leaving.save_unsaved(edit app, ending)
  match ending {
    :quit => 0
    :interrupted => 130  // as a shell reports Ctrl-C
  }
}

fn main() -> u8 {
  _ = cli.read<Options>("hermes") catch e { return cli.report(e) }
  var app = App.resume(Random.bytes(8).load_le64(0))

  // A signal only cancels the game, so that it can save and say what it lost before it ends.
  (status, received) = sockets.until_signal([:int, :term, :hup, :quit], time_to_stop, () => {
    status = play(edit app)
    if app.has_unsaved { Log.line("hermes: your new best counts weren't saved.") }
    status
  })

  // If a signal stopped the program, it exits by that signal once main has returned.
  if received is some(signal) { Signals.exit_with_signal(signal) }
  status
}
