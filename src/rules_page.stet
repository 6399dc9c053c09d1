// Draws the first page: the story, how to play, and the list of nights. The game's rules themselves
// are in night.stet.
import extra/tui { Frame, Run }
import ./app { App }
import ./board
import ./campaign { Stage }
import ./palette
import ./question { Question }
import ./status { words }
import ./story { Chapter }

const story_lines: List<Text> = [
  "You are Hermes, one day old, and these are Apollo's cattle. Chase them into",
  "the cave before he overtakes you. He's three times as fast, but until he sees",
  "the herd he has only its hoofprints to go by.",
  "",
  "At each fork he reads the lit passes, and follows the prints that lead away.",
  "A print points the way the cow FACED. So walk the herd backward through the",
  "pass, and he'll try every other way first. Backing cows are slow, and stumble.",
  "The newest print in a cell is all he finds. Time passes only when you move.",
]

pub fn draw(edit frame: Frame, app: App) {
  frame.put_row(25, 1, [words("HERMES AND THE BACKWARD HERD", palette.apollo, bold: true)])
  for i, line in story_lines { frame.put_row(1, 3 + i, [words(line)]) }
  for i, (sample, meaning) in legend() { frame.put_row(1, 13 + i, [sample, words(" {meaning}")]) }

  // There's no room to list the wilds, but for the night that enter leads to.
  var listed = Chapter.all.map(chapter => Stage.chapter(chapter))
  _ = listed.push_unique(app.stage)
  for i, stage in listed { frame.put_row(42, 13 + i, night_line(app, stage)) }
  frame.put_row(43, 20, [
    words("Won {app.best.won_count()} of {campaign.last}", palette.cave, bold: true),
  ])
  if app.latest_save == :failed {
    frame.put_row(43, 21, [words("Best counts aren't being saved.", palette.alarm)])
  }

  if app.question is some(asked) { frame.put_row(1, 22, question_line(asked)) }
}

fn question_line(asked: Question) -> List<Run> {
  typed = asked.digits.map(digit => "{digit}").join("")
  refusal = if asked.is_refused { "Choose a night from 1 to {campaign.last}." } else { "" }
  [words("Which night? {typed}_  ", palette.hermes, bold: true), words(refusal, palette.alarm)]
}

fn legend() -> List<(Run, Text)> {
  [
    (
      Run { text: board.hermes_glyph, style: board.figure(palette.hermes) },
      "you. Cows run from you",
    ),
    (
      Run { text: board.cow_glyph(:east), style: board.figure(palette.trotting) },
      "a cow, facing east",
    ),
    (Run { text: board.apollo_glyph, style: board.figure(palette.apollo) }, "Apollo"),
    (words("☼↑", palette.apollo, bold: true), "the way he'll go, as things stand"),
    (words(board.cave_glyph, palette.cave, bold: true), "the cave, where cows are safe"),
    (board.swatch(:sand), "sand takes prints"),
    (board.swatch(:grass), "grass does too, and cows dawdle"),
    (board.swatch(:rock), "rock takes none"),
    (board.lit_swatch(), "lit, so he reads the prints here"),
  ]
}

fn night_line(app: App, stage: Stage) -> List<Run> {
  color = if stage == app.stage { palette.hermes } else { palette.text }
  best = if app.best.counts.get(stage.number()) is some(hidden) { "hid {hidden}" } else { "" }
  [
    words("{stage.number()} ".pad_start(3), bold: true),
    words(stage.title().pad_end(27), color),
    words(best, palette.cave),
  ]
}
