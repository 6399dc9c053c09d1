// Keeps the best counts in a file under the player's home folder, which other games may be using
// too.
import file_details
import io
import json { Json }
import settings
import ./best { Best, never_falls }
import ./campaign { Number, Stage }

// The file holds, for example, {"best":[{"night":1,"hidden":5}]}.
data Saved { best: List<Count> }
data Count { night: Number, hidden: Size }
Saved is Json { is_saved = true }

data Damaged {}
data NoHome {}

// How long to wait for another game to finish saving, while the screen is frozen. That game may
// have been stopped halfway.
pub const patience = 2s

// Begins the name of a file that's written only to see whether it can be.
const trial_prefix = ".trial-"

// `is_kept` says whether the file has every count.
pub table Outcome | is_kept: Bool {
  saved           | true
  // There was nothing new to save, but a new best would have failed.
  cannot_add      | true
  // Another game was saving for all of the wait.
  busy            | false
  failed          | false
}

// Adds the file's counts to these, and saves them all.
pub fn exchange(edit best: Best, wait: Duration = patience) -> Outcome {
  claim never_falls(old best, best)

  read_and_save(edit best, wait) catch _ { :failed }
}

fn read_and_save(edit best: Best, wait: Duration) -> Outcome {
  folder = settings.path("HOME/.local/share/backward-herd") else fail NoHome {}
  file: Path = "{folder}/best.json"

  // A file that can't be written may still have counts to show.
  found = load(file)
  best.merge(found)
  has_news = best != found

  io.make_folders(folder)
  var had_turn = false
  io.update(file, wait: wait, contents => {
    had_turn = true
    if contents is some(saved) { best.merge(decode(saved)) }
    encode(best)
  }) catch e {
    // If it failed in its turn, even the counts that can be read may not be safely on the disk.
    if had_turn { return :failed }
    if not has_news { return :cannot_add }
    return if e is io.Error(error) and error.reason == :busy { :busy } else { :failed }
  }

  // An update that changes nothing writes nothing, so it wouldn't notice a full disk.
  if not has_news {
    rehearse(folder, file, best) catch _ { return :cannot_add }
  }

  :saved
}

// Fails if the file couldn't take a count for one more night, and leaves it as it is.
fn rehearse(folder: Path, file: Path, take best: Best) {
  for number in reverse 1..=campaign.last {
    if not best.counts.has(number) {
      best.raise(number, 0)
      break
    }
  }

  _ = io.open_to_write(file, create: false)
  io.stage(file, encode(best), at: "{folder}/{trial_prefix}{Random.below(1 << 48)}")

  // This also removes any that a killed game left behind.
  for name in io.list_names(folder) {
    if name.starts_with(trial_prefix) { io.remove("{folder}/{name}", durable: false) }
  }
}

fn load(file: Path) -> Best {
  // This refuses a pipe, which a plain read would wait on forever.
  opened = file_details.open_regular_file(file) catch io.Error { reason: :missing, .. } {
    return Best.new()
  }

  decode(opened.read_all())
}

fn decode(contents: [u8]) -> Best {
  claim if succeeds {
    every number, hidden in result.counts { hidden <= Stage.of(number).herd_size() }
  }

  saved = json.decode_saved<Saved>(contents) catch _ { fail Damaged {} }
  var best = Best.new()
  for count in saved.best {
    if count.hidden > Stage.of(count.night).herd_size() { fail Damaged {} }
    best.raise(count.night, count.hidden)
  }

  best
}

fn encode(best: Best) -> List<u8> {
  counts = best.counts.map((night, hidden) => Count { night, hidden })
  "{json.encode(Saved { best: counts.sorted_by(count => count.night) })}\n".into_bytes()
}
