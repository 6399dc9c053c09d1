import /test/keys { lose, win }
import ./campaign { Stage }
import ./drawn { place_of }
import ./drover
import ./first_night { first_fork }
import ./headless { Game, screen_after, screen_of }
import ./story { Chapter }

test "an arrow or a letter moves Hermes" {
  expect screen_after("").contains("░░}H")
  expect not screen_after(each("d", "\x1b[C")).contains("░░}H")
}

test "each arrow and each of w, a, s and d walks Hermes its own way on the screen" {
  (letter, arrow, right, down) = each(
    ("w", "\x1b[A", 0, -1),
    ("d", "\x1b[C", 2, 0),
    ("s", "\x1b[B", 0, 1),
    ("a", "\x1b[D", -2, 0),
  )

  // After one step east, there's room on every side of him.
  (column, row) = place_of(screen_after("d"), "}H")
  screen = screen_after("d{each(letter, arrow)}")
  expect place_of(screen, "}H") == (column + right, row + down)
  expect screen.contains("Apollo sets out in 32.")
}

test "z waits, c calls and space turns the herd, and no other key plays" {
  // Hermes overtakes the backing herd, so that a call and a wait differ.
  var game = Game.new()
  game.press("\r {"d".repeat(16)}")
  expect game.app.night.has_straggler()

  (key, action) = each(
    ("z", some(Action.wait)),
    ("c", some(Action.call)),
    (" ", some(Action.turn_herd)),
    ("x1\r\t", none),
  )
  var expected = copy game.app.night
  if action is some(meant) { expected.play(meant) }
  game.press(key)
  expect game.app.night.herd == expected.herd and game.app.night.beat == expected.beat
  expect game.app.night.hermes == expected.hermes and game.app.page() == :night
}

test "q quits from every page" {
  var game = Game.new(each((80, 24), (20, 5)))
  game.press(each("", "n4", "\r", "\r{lose}", "\r{lose}h "))
  expect not game.session.has_quit()
  game.press("q")
  expect game.session.has_quit()
}

test "with Caps Lock on, D walks and R restarts" {
  expect screen_after("DDD") == screen_after("ddd")
  expect screen_after("DDD").contains("Apollo sets out in 31.")
  expect screen_after("DDDR").contains("Apollo sets out in 34.")
}

// What's on the screen after a key, once the terminal is large enough, and whether the game has
// quit.
fn outcome(take app: App, size: (Int, Int), key: Char) -> (Text, Bool) {
  var game = Game.new(size, app)
  game.press("{key}")
  (screen_of(game.app), game.session.has_quit())
}

test "every letter does the same in either case, on every page and in a terminal of any size" {
  (shown, size) = (each(Page.all), each((80, 24), (60, 24)))
  var app = App.new(1)

  // Hermes overtakes the backing herd, so that a call and a wait differ.
  app.play(:turn_herd)
  for _ in 0..16 { app.play(:walk(:east)) }
  if shown == :question { app.question = Question.new() }
  if shown is not :rules | :question { app.close_rules() }
  if shown == :watching { app.watch() }
  while app.page() != shown { app.play(:wait) }

  for letter in "abcdefghijklmnopqrstuvwxyz".chars {
    expect outcome(app, size, letter.upper_ascii()) == outcome(app, size, letter)
  }
}

test "r begins the chosen night again, even from its ending, and escape closes the rules" {
  expect screen_after("?3dd r") == screen_after("?3")
  expect screen_after("?3{lose}").contains("You hid")
  expect screen_after("?3{lose}r")
    == screen_after("?3").replace("Kithairon        ", "Kithairon  best 0")

  var game = Game.new()
  game.send(:key(:escape, :plain))
  expect game.screen == screen_after("")
}

test "a cow shows which way it faces, and leaves arrows behind it" {
  expect screen_after("dd").contains("→ → Ω►")
  expect screen_after("dd ").contains("→ → ◄Ω")
  expect screen_after("dd dz").contains("← ")
}

test "the status lines follow the night" {
  expect screen_after("").contains("hidden 0  loose 5  caught 0")
  expect screen_after("zz").contains("The herd trots forward.   Apollo sets out in 32.")
  expect screen_after(" ").contains("BACKWARD")
  expect screen_after(" {"d".repeat(16)}").contains("A cow is behind you.")
  expect screen_after("z".repeat(35)).contains("Apollo has caught a cow!")
}

test "it doesn't say to call a cow that's out of earshot" {
  screen = screen_after("?3ccccccdddddddwwwwwaswwwwwww")
  expect screen.contains("A cow is behind you") and not screen.contains("press c")
}

test "it says that Apollo runs after a glimpse, between losing sight of a cow and catching it" {
  (waits, line) = each(
    ("zz", "Apollo is reading the tracks."),
    ("zzz", "Apollo has seen the herd!"),
    ("zzzz", "Apollo runs after a glimpse."),
    ("zzzzz", "Apollo has caught a cow!"),
  )
  expect screen_after("?5waassswaaaaaazaaaaaadddddwdd{waits}").contains(line)
}

test "the line about a glimpse leaves the moon's track whole" {
  screen = screen_after("?4awwzwwzwwdddddddssssswdddddzzzzdddddddddddddd")

  // A cell is two columns wide, and the board is below the heading.
  expect place_of(screen, "☼A") == (28 * 2, 14 + 1)
  expect screen.contains("Apollo runs after a glimpse.  ···☾············· dawn")
}

test "a fork shows which way Apollo will go" { expect screen_after("").contains("☼↑") }

test "a small terminal is asked to grow" {
  expect screen_after("", each((79, 24), (80, 23))).contains("at least 80 by 24")
}

test "the night ends with a count, and a map that's traced out a step at a time" {
  var game = Game.new()
  expect game.screen.contains("HERMES AND THE BACKWARD HERD")
  game.press("\r{lose}")
  expect game.screen.contains("You hid 0 of 5 cattle. Apollo took back 5.")
  expect game.screen.contains("and never left the road.") and not game.screen.contains("━")
  for _ in 0..10 {
    game.session.advance(trace_time)
    game.render()
  }

  expect game.screen.contains("┏━━━━━┓") and game.session.next_timeout() is none
}

test "reading the rules doesn't disturb the night, and r begins it again" {
  expect screen_after("zz?").contains("choose a night")
  expect screen_after("zz?zz\r") == screen_after("zz")
  expect screen_after("dd r") == screen_after("")
}

test "a digit chooses a night, and its hint and keys fit on the screen" {
  chapter = each(Chapter.all)
  screen = screen_after("?{Int(chapter) + 1}")
  expect screen.contains(chapter.title)
    and screen.contains(chapter.hint)
    and screen.contains("q quit")
}

test "a large terminal has the game in its middle" {
  expect screen_after("", (120, 40)).lines()[8].starts_with("{" ".repeat(21)}Night 1")
}

test "any keys leave a page on the screen" (choices: List<(u8, u8)>) {
  set_time_limit(120s)
  var game = Game.new()
  for (choice, times) in choices.first_items(12) {
    events = game.session.active_events().filter(event => event is not :key(:char('q' | 'Q'), _))
    for _ in 0..=times % 16 { game.session.send_event(events[choice % events.size]) }
    game.render()
    expect game.screen.contains("q quit")
  }
}

test "the rules page lists the best count of a night that has been finished" {
  expect not screen_after("?").contains("hid 0")
  expect screen_after("{lose}?").contains("The Pastures of Pieria     hid 0")
}

test "a night that's won shows the whole herd hidden, and so does the rules page" {
  var app = App.new(1)
  app.close_rules()
  while app.page() == :night {
    app.play(drover.next_action(app.night, :at_forks([first_fork])))
  }

  expect screen_of(app).contains("hidden 5  loose 0  caught 0")
  app.open_rules()
  expect screen_of(app).contains("The Pastures of Pieria     hid 5")
}

test "a false trail left at a trot can win a night on which the herd is never turned" {
  expect screen_after(win).contains("You hid 5 of 5 cattle.")
}

test "each night can be drawn at every beat of a chase" {
  set_time_limit(120s)
  var app = App.new(1), seen_chasing = false
  app.begin(each(1, 2, 3, 4, 5, 6, 30, 99))
  while app.page() == :night {
    app.play(drover.next_action(app.night, :everywhere))
    if screen_of(app).contains("Apollo has seen the herd!") { seen_chasing = true }
  }

  expect seen_chasing and screen_of(app).contains("You hid")
}

test "going on from night 5 leads to the wilds, which the rules page then lists" {
  heading = screen_after("?5{lose}\r").lines()[0]
  expect heading.contains("Night 6  The Wilds of Arcadia") and heading.contains("loose 5")
  expect screen_after("?5{lose}\r{lose}?").contains(" 6 The Wilds of Arcadia       hid 0")
  expect not screen_after("?").contains("The Wilds")
}

test "n and a number begin any night, whose hint fits on the screen" {
  number = each(1..100)
  (stage, screen) = (Stage.of(number), screen_after("?n{number}\r"))
  expect screen.lines()[0].starts_with(" Night {number}  {stage.title()}")
  expect screen.contains(stage.hint())
}

test "a wild night opens with its herd and no best, and the same again after r" {
  (number, cows) = each((42, 6), (29, 5), (30, 6), (59, 6), (60, 8))
  screen = screen_after("?n{number}\r")
  expect screen.lines()[0].contains("Night {number}  The Wilds of Arcadia")
  expect screen.lines()[0].contains("loose {cows}") and not screen.contains("best")
  expect screen_after("?n{number}\rdz r") == screen
}

test "the question shows two digits as they're typed, ignores more, and erases one at a time" {
  (keys, shown) = each(
    ("", ""),
    ("4", "4"),
    ("123", "12"),
    ("35\x7f", "3"),
    ("35\x08", "3"),
    ("123\x7f\x7f\x7f7", "7"),
    ("x-4 r?n", "4"),
  )
  expect screen_after("?n{keys}").contains("Which night? {shown}_")
}

test "the question begins the night that it shows" {
  expect screen_after("?N123\r").contains("Night 12 ")
  expect screen_after("?N123\r?n35\x7f\r").contains("The Crags of Kithairon")
  expect screen_after("?n07\r").contains("Night 7 ")
  expect screen_after("?n0\r42\r").contains("Night 42 ")
}

test "an empty or zero number is refused, and the question is asked again" {
  screen = screen_after("?n{each("\r", "\r0\r", "00\r", "5\x7f\r")}")
  expect screen.contains("Which night? _  Choose a night from 1 to 99.")
  expect not screen_after(each("?n", "?n\r4")).contains("Choose a night from")
}

test "escape leaves the question for the rules, and the night that was being played is still there" {
  var game = Game.new()
  game.press("\rzz?n\r0\r4")
  game.send(:key(:escape, :plain))
  expect game.screen == screen_after("zz?")
  key = each("\r", "n")
  game.press(key)
  expect game.screen == screen_after("zz?{key}")
}

test "going on from night 99 leads to the rules" {
  expect screen_after("?n99\r{lose}\r").contains("HERMES AND THE BACKWARD HERD")
}

test "the top line has the night's own best once it has one, and the rules page counts the wins" {
  expect screen_after("?").contains("Won 0 of 99") and not screen_after("ddr").contains("best")
  expect screen_after(lose).lines()[0].contains("The Pastures of Pieria  best 0 ")
  expect screen_after("{win}r{lose}r").lines()[0].contains("The Pastures of Pieria  best 5 ")
  expect screen_after("{win}\r{lose}?").contains("Won 1 of 99")
  expect not screen_after("{win}\r").contains("best")
}
