// The page that ends a night: the count of cattle, and the map of Apollo's journey.
import extra/tui { Frame, Run, Style }
import ./board
import ./grid { Cell, Heading }
import ./journey
import ./night { Night }
import ./palette
import ./status { words }
import ./trail

// Draws the first `count` cells of the journey, so that it can be traced out as the player watches.
pub fn draw_map(edit frame: Frame, night: Night, count: Size) {
  board.draw_faded_land(edit frame, night)
  board.draw_herd(edit frame, night)
  steps = journey.judge(night)
  traced = steps.first_items(count)
  var links = Set<(Cell, Cell)>()
  for i in 1..traced.size {
    links.extend([(traced[i - 1].at, traced[i].at), (traced[i].at, traced[i - 1].at)])
  }

  for step in traced {
    color = if step.is_astray { palette.alarm } else { palette.apollo }
    glyph = if step.is_astray and trail.is_dead_end(night.land, step.at) {
      "??"
    } else {
      line_at(step.at, links)
    }

    background = palette.faded(night.land.ground_at(step.at))
    board.put(edit frame, step.at, glyph, Style { color, background, bold: true })
  }

  for i, turn in traced.filter(step => step.is_wrong_turn) {
    board.put(edit frame, turn.at, "{i + 1}".pad_end(2), Style {
      color: palette.ink,
      background: palette.alarm,
      bold: true,
    })
  }

  if night.activity != :waiting and traced.last() is some(step) {
    board.draw_apollo(edit frame, step.at)
  }
}

fn line_at(cell: Cell, links: Set<(Cell, Cell)>) -> Text {
  var ways = 0
  for bit, heading in Heading.all {
    if links.has((cell, cell.step(heading))) { ways += 1 << bit }
  }

  // North is the lowest bit, and the others follow clockwise.
  joint = " ╹╺┗╻┃┏┣╸┛━┻┓┫┳╋".char_list()[ways]
  "{joint}{if links.has((cell, cell.step(:east))) { "━" } else { " " }}"
}

pub fn count_line(night: Night) -> List<Run> {
  (hidden, caught, loose) =
    (night.herd.count(:hidden), night.herd.count(:reclaimed), night.herd.count(:loose))
  var runs: List<Run> = [
    words("You hid {hidden} of {night.herd.cows.size} cattle.", palette.cave, bold: true),
  ]
  if caught > 0 { runs.push(words(" Apollo took back {caught}.")) }
  if loose > 0 { runs.push(words(" Dawn found {loose} in the open.")) }
  if caught + loose == 0 {
    runs.push(words(" \"Cattle? I was born only yesterday.\"", palette.hermes))
  }

  runs
}

pub fn journey_line(night: Night) -> List<Run> {
  steps = journey.judge(night)
  turns = steps.count(step => step.is_wrong_turn)
  walked = words("Apollo walked {(steps.size - 1).with_noun("step", "steps")}", palette.apollo)
  if turns == 0 { return [walked, words(" and never left the road.")] }
  astray = steps.count(step => step.is_astray)
  [
    walked,
    words(", "),
    words(
      "{astray} of them astray, after {turns.with_noun("wrong turn", "wrong turns")}.",
      palette.alarm,
    ),
  ]
}
