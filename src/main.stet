// hermes
//
// Runs the game on the terminal until the player quits.
import cli
import io
import screen_io { ScreenIo }
import sockets
import tasks
import terminal
import extra/term_ui as ui
import ./app { App }
import ./view

// Hermes and the Backward Herd: hide Apollo's cattle, and make their tracks lie to him.
data Options is cli.Cli {}

// How long the program has to finish after a signal such as SIGTERM.
const time_to_stop = 5s

// How long quitting waits for another game before it says so, and then for each further try.
const short_wait = 250ms

// Takes over the terminal, runs the view until it ends, and then puts the terminal back.
fn run_on_screen(edit app: App) -> ui.Ending {
  (ending, _) = terminal.full_screen(time_to_stop, screen => with ScreenIo = screen.io() {
    ui.run(edit app, (edit draft, edit provider) => with ui.View = edit provider {
      view.show(edit draft)

      // This comes before the screen is painted, so a count that the player sees has been saved,
      // or the screen says that it hasn't.
      draft.save_if_due()
    })
  })

  ending
}

// Saves even after a signal. It doesn't wait for long, so it ignores any further Ctrl-C.
fn try_once_more(edit app: App) {
  if app.has_unsaved {
    _ = sockets.ignore_signals([:int], () => as_cleanup(() => app.save()))
  }
}

// With no screen to freeze, this can wait its turn for as long as another game takes. It does so a
// little at a time, since a wait with no end makes the library print a message of its own.
fn wait_to_save(edit app: App) {
  if not app.has_unsaved or app.save(wait: short_wait) != :busy { return }
  Log.line("hermes: waiting for another game to finish saving. Ctrl-C gives up.")
  while not tasks.is_canceled() and app.save(wait: short_wait) == :busy {}
}

// Ctrl-C gives up, but any other signal gets its usual last try.
fn save_after_quitting(edit app: App) {
  (_, ctrl_c) = sockets.until_signal([:int], time_to_stop, () => wait_to_save(edit app))
  if ctrl_c is none and tasks.is_canceled() { try_once_more(edit app) }
}

// Returns the exit status.
fn play(edit app: App) -> u8 {
  ending = run_on_screen(edit app) catch e {
    try_once_more(edit app)
    return io.report(1, "hermes: can't use the terminal: {e}")
  }

  match ending {
    :quit => {
      save_after_quitting(edit app)
      0
    }
    :interrupted => {
      try_once_more(edit app)
      130  // as a shell reports Ctrl-C
    }
  }
}

fn main() -> u8 {
  _ = cli.read<Options>("hermes") catch e { return cli.report(e) }
  var app = App.resume(Random.bytes(8).load_le64(0))
  (status, received) = sockets.until_signal([:int, :term, :hup, :quit], time_to_stop, () => {
    status = play(edit app)
    if app.has_unsaved { Log.line("hermes: your new best counts weren't saved.") }
    status
  })

  // If a signal stopped the program, it exits by that signal once main has returned.
  if received is some(signal) { Signals.exit_with_signal(signal) }
  status
}
