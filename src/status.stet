// Words the lines above and below the board, which view.stet lays out. The list of keys is there,
// beside the keys themselves, and ending.stet words the last map's count and journey.
import extra/tui { Color, Frame, Run, Style }
import ./app { App, Driver, Save }
import ./best { Best }
import ./campaign { Stage }
import ./night { Action, Night }
import ./palette

const moon_track = 16

pub fn words(text: Str, color: Color = palette.text, bold: Bool = false) -> Run {
  Run { text, style: Style { color, background: palette.sky, bold } }
}

pub fn put_right(edit frame: Frame, row: Int, runs: [Run]) {
  frame.put_row(frame.columns - 1 - tui.row_width(runs), row, runs)
}

// A line such as "z wait  q quit", with the keys picked out.
pub fn key_line(keys: [(Str, Str)]) -> List<Run> {
  keys.flat_map(((key, meaning)) => [words(key, bold: true), words(" {meaning}  ", palette.faint)])
}

// The night's number and name, and its best count if it has one.
pub fn title(stage: Stage, best: Best) -> List<Run> {
  count = if best.counts.get(stage.number()) is some(hidden) { "  best {hidden}" } else { "" }
  [
    words("Night {stage.number()}  ", palette.faint),
    words(stage.title(), bold: true),
    words(count, palette.cave),
  ]
}

pub fn tally(night: Night) -> List<Run> {
  lost = night.herd.count(:reclaimed)
  [
    words("hidden {night.herd.count(:hidden)}", palette.cave, bold: true),
    words("  loose {night.herd.count(:loose)}"),
    words("  caught {lost}", if lost > 0 { palette.alarm } else { palette.faint }),
  ]
}

pub fn gait(night: Night) -> Run {
  match night.herd.gait {
    :trot => words("The herd trots forward.", palette.trotting)
    :backward => words("The herd walks BACKWARD.", palette.backing, bold: true)
  }
}

pub fn pursuit(night: Night) -> Run {
  // **The player is never told that a chase is off while it's on.**
  claim if night.apollo.is_after_cow { result.text != "Apollo is reading the tracks." }

  match night.activity {
    :waiting if not night.is_pursued() =>
      words("Apollo sets out in {night.hours.pursuit - night.beat}.", palette.faint)
    :waiting | :tracking if night.apollo.is_after_cow =>
      words("Apollo runs after a glimpse.", palette.alarm, bold: true)
    :waiting | :tracking => words("Apollo is reading the tracks.", palette.apollo)
    :rummaging => words("Apollo hunts in a dead end.", palette.apollo)
    :chasing => words("Apollo has seen the herd!", palette.alarm, bold: true)
    :reclaiming => words("Apollo has caught a cow!", palette.alarm, bold: true)
  }
}

pub fn advice_line(app: App) -> Run {
  match app.driver {
    :drover(played) => commentary(played)
    :player_after_drover if not app.has_player_acted =>
      words("Taken over, so this night earns no best. Press r for one that does.", palette.hermes)
    :player | :player_after_drover => advice(app.night, app.stage.hint())
  }
}

// What to do about a straggler, or else the night's hint.
fn advice(night: Night, hint: Str) -> Run {
  if not night.has_straggler() { return words(hint, palette.faint) }
  remedy = if night.can_call_straggler() {
    "Get around it, or press c to call it past you."
  } else {
    "It's too far off to hear a call, so go back for it."
  }

  words("A cow is behind you. {remedy}", palette.hermes)
}

// Takes the place of the advice while the player watches, and names the action that was just
// played.
fn commentary(played: Action?) -> Run {
  action =
    played else return words("Press space to see each action of a winning drive.", palette.hermes)
  name = match action {
    :walk(heading) => "walk {heading.name}"
    :wait => "wait"
    :turn_herd => "turn the herd"
    :call => "call"
  }

  words("Watching: {name}.", palette.hermes)
}

// The moon crosses the sky from dusk to dawn.
pub fn moon(night: Night) -> List<Run> {
  gone = moon_track * night.beat / night.hours.dawn
  [
    words("·".repeat(gone), palette.faint),
    words("☾", bold: true),
    words("{"·".repeat(moon_track - gone)} dawn", palette.faint),
  ]
}

// What the last map says to the right of its keys.
pub table ending_notice(driver: Driver, save: Save) -> List<Run> {
  :player              | :failed => [words("Saving failed!", palette.alarm, bold: true)]
  :player              | _       => []
  :player_after_drover | _       => [words("Taken over: no best", palette.hermes)]
  :drover(_)           | _       => []
}
