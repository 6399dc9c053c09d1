// What each way out of the game does about a best that's unsaved. With none, they all end it at
// once.
//
//     q                           waits for its turn to save, however long another game takes
//     q, and then Ctrl-C          gives that up
//     q, and then another signal  makes a last try
//     Ctrl-C, or any signal       makes a last try
//     a terminal that fails       makes a last try
//
// A last try is one save, which waits two seconds at most. By the time that any of this runs, the
// screen has closed. main is still catching signals, and one cancels this task.
import sockets
import tasks
import extra/term_ui as ui
import ./app { App }

// How long the program has to finish after a signal such as SIGTERM.
pub const time_to_stop = 5s

// How long quitting waits for another game before it says so, and then for each further try.
const short_wait = 250ms

// How the wait after `q` ended.
type Wait = finished | given_up | cut_short_by_signal

pub fn save_unsaved(edit app: App, ending: ui.Ending) {
  if not app.has_unsaved { return }
  needs_last_try = match ending {
    :quit => wait_for_turn(edit app) == :cut_short_by_signal and app.has_unsaved
    :interrupted => true
  }

  if needs_last_try { make_last_try(edit app) }
}

// This catches Ctrl-C only to tell it from the other signals. main's handler gets it too.
fn wait_for_turn(edit app: App) -> Wait {
  (_, ctrl_c) = sockets.until_signal([:int], time_to_stop, () => {
    if app.save(wait: short_wait) != :busy { return }
    Log.line("hermes: waiting for another game to finish saving. Ctrl-C gives up.")

    // It waits a little at a time, since a wait with no end makes the library print a message.
    while not tasks.is_canceled() and app.save(wait: short_wait) == :busy {}
  })

  if ctrl_c is not none { return :given_up }
  if tasks.is_canceled() { :cut_short_by_signal } else { :finished }
}

// This saves even though a signal has canceled the task. It's brief, so it ignores a further
// Ctrl-C, which would otherwise kill the program.
fn make_last_try(edit app: App) {
  _ = sockets.ignore_signals([:int], () => as_cleanup(() => app.save()))
}
