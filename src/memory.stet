// Keeps the best counts in a file under the player's home folder, which other games may be using
// too.
import file_details
import io
import json { Json }
import settings
import ./best { Best, never_falls }
import ./campaign { Number, Stage }

// The file holds, for example, {"best":[{"night":1,"hidden":5}]}.
data Saved { best: List<Count> }
data Count { night: Number, hidden: Size }
Saved is Json { is_saved = true }

data Damaged {}

// How long to wait for another game to finish saving, while the screen is frozen. That game may
// have been stopped halfway.
pub const patience = 2s

// Begins the name of a file that's written only to see whether it can be.
const trial_prefix = ".trial-"

// `is_kept` says whether the file has every count.
pub table Outcome | is_kept: Bool {
  saved           | true
  // There was nothing new to save, but a new best would have failed.
  cannot_add      | true
  // Another game was saving for all of the wait.
  busy            | false
  failed          | false
}

// How an update of the file ended. Games take turns to update it.
type Update =
  | done
  | busy     // Another game had the turn for all of the wait.
  | refused  // Something else kept this game from its turn.
  | failed_in_turn

// Adds the file's counts to these, and saves them all.
pub fn exchange(edit best: Best, wait: Duration = patience) -> Outcome {
  claim never_falls(old best, best)

  folder = find_folder() else return :failed

  // This comes first, since a file that can't be written may still have counts to show.
  found = load(file_in(folder)) catch _ { return :failed }
  best.merge(found)

  io.make_folders(folder) catch _ { return :failed }
  if best == found {
    save_nothing_new(folder, edit best, wait)
  } else {
    save_news(folder, edit best, wait)
  }
}

// This is none if HOME isn't set, or can't be used.
fn find_folder() -> Path? {
  settings.path("HOME/.local/share/backward-herd") catch _ { none }
}

fn file_in(folder: Path) -> Path { "{folder}/best.json" }

fn save_news(folder: Path, edit best: Best, wait: Duration) -> Outcome {
  claim never_falls(old best, best)

  match update(folder, edit best, wait) {
    :done => :saved
    :busy => :busy
    :refused | :failed_in_turn => :failed
  }
}

// The file already has every count, but this makes sure that they're on the disk, and finds out
// whether a new best could be saved.
fn save_nothing_new(folder: Path, edit best: Best, wait: Duration) -> Outcome {
  claim never_falls(old best, best)

  match update(folder, edit best, wait) {
    // An update that changes nothing writes nothing, so it wouldn't notice a full disk.
    :done => if passes_trial(folder, best) { :saved } else { :cannot_add }
    :busy | :refused => :cannot_add
    // Even the counts that can be read may not be safely on the disk.
    :failed_in_turn => :failed
  }
}

// Reads the file again in this game's turn, in case another has just saved, and writes every count.
fn update(folder: Path, edit best: Best, wait: Duration) -> Update {
  claim never_falls(old best, best)

  var had_turn = false
  io.update(file_in(folder), wait: wait, contents => {
    had_turn = true
    if contents is some(saved) { best.merge(decode(saved)) }
    encode(best)
  }) catch e {
    if had_turn { return :failed_in_turn }
    return if e is io.Error(error) and error.reason == :busy { :busy } else { :refused }
  }

  :done
}

// Whether the file could take a count for one more night. The file itself is left as it is.
fn passes_trial(folder: Path, best: Best) -> Bool {
  {
    _ = io.open_to_write(file_in(folder), create: false)
    trial: Path = "{folder}/{trial_prefix}{Random.below(1 << 48)}"
    io.stage(file_in(folder), encode(with_one_more_night(best)), at: trial)
    remove_trial_files(folder)
    true
  } catch _ {
    false
  }
}

// Adds the highest night that has no count, since the longest number takes the most room.
fn with_one_more_night(take best: Best) -> Best {
  for number in reverse 1..=campaign.last {
    if not best.counts.has(number) {
      best.raise(number, 0)
      break
    }
  }

  best
}

// Removes this game's, and any that a killed game left behind.
fn remove_trial_files(folder: Path) {
  for name in io.list_names(folder) {
    if name.starts_with(trial_prefix) { io.remove("{folder}/{name}", durable: false) }
  }
}

fn load(file: Path) -> Best {
  // This refuses a pipe, which a plain read would wait on forever.
  opened = file_details.open_regular_file(file) catch io.Error { reason: :missing, .. } {
    return Best.new()
  }

  decode(opened.read_all())
}

fn decode(contents: [u8]) -> Best {
  claim if succeeds {
    every number, hidden in result.counts { hidden <= Stage.of(number).herd_size() }
  }

  saved = json.decode_saved<Saved>(contents) catch _ { fail Damaged {} }
  var best = Best.new()
  for count in saved.best {
    if count.hidden > Stage.of(count.night).herd_size() { fail Damaged {} }
    best.raise(count.night, count.hidden)
  }

  best
}

fn encode(best: Best) -> List<u8> {
  counts = best.counts.map((night, hidden) => Count { night, hidden })
  "{json.encode(Saved { best: counts.sorted_by(count => count.night) })}\n".into_bytes()
}
