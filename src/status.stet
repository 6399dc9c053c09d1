// The lines of text above and below the board.
import extra/tui { Color, Frame, Run, Style }
import ./night { Action, Night }
import ./palette

const moon_track = 16

pub fn words(text: Str, color: Color = palette.text, bold: Bool = false) -> Run {
  Run { text, style: Style { color, background: palette.sky, bold } }
}

pub fn put_right(edit frame: Frame, row: Int, runs: [Run]) {
  frame.put_row(frame.columns - 1 - tui.row_width(runs), row, runs)
}

// A line such as "z wait  q quit", with the keys picked out.
pub fn key_line(keys: [(Str, Str)]) -> List<Run> {
  keys.flat_map(((key, meaning)) => [words(key, bold: true), words(" {meaning}  ", palette.faint)])
}

pub fn tally(night: Night) -> List<Run> {
  lost = night.herd.count(:reclaimed)
  [
    words("hidden {night.herd.count(:hidden)}", palette.cave, bold: true),
    words("  loose {night.herd.count(:loose)}"),
    words("  caught {lost}", if lost > 0 { palette.alarm } else { palette.faint }),
  ]
}

pub fn gait(night: Night) -> Run {
  match night.herd.gait {
    :trot => words("The herd trots forward.", palette.trotting)
    :backward => words("The herd walks BACKWARD.", palette.backing, bold: true)
  }
}

pub fn pursuit(night: Night) -> Run {
  // **The player is never told that a chase is off while it's on.**
  claim if night.apollo.is_after_cow { result.text != "Apollo is reading the tracks." }

  match night.activity {
    :waiting if not night.is_pursued() =>
      words("Apollo sets out in {night.hours.pursuit - night.beat}.", palette.faint)
    :waiting | :tracking if night.apollo.is_after_cow =>
      words("Apollo runs after a glimpse.", palette.alarm, bold: true)
    :waiting | :tracking => words("Apollo is reading the tracks.", palette.apollo)
    :rummaging => words("Apollo hunts in a dead end.", palette.apollo)
    :chasing => words("Apollo has seen the herd!", palette.alarm, bold: true)
    :reclaiming => words("Apollo has caught a cow!", palette.alarm, bold: true)
  }
}

// What to do about a straggler, or else the night's hint.
pub fn advice(night: Night, hint: Str) -> Run {
  if not night.has_straggler() { return words(hint, palette.faint) }
  remedy = if night.can_call_straggler() {
    "Get around it, or press c to call it past you."
  } else {
    "It's too far off to hear a call, so go back for it."
  }

  words("A cow is behind you. {remedy}", palette.hermes)
}

// Takes the place of the advice while the player watches, and names the action that was just
// played.
pub fn commentary(played: Action?) -> Run {
  action =
    played else return words("Press space to see each action of a winning drive.", palette.hermes)
  name = match action {
    :walk(heading) => "walk {heading.name}"
    :wait => "wait"
    :turn_herd => "turn the herd"
    :call => "call"
  }

  words("Watching: {name}.", palette.hermes)
}

// The moon crosses the sky from dusk to dawn.
pub fn moon(night: Night) -> List<Run> {
  gone = moon_track * night.beat / night.hours.dawn
  [
    words("·".repeat(gone), palette.faint),
    words("☾", bold: true),
    words("{"·".repeat(moon_track - gone)} dawn", palette.faint),
  ]
}
