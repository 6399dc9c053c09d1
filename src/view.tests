// The keys, and the pages as a whole.
import /test/keys { lose }
import ./drawn { place_of }
import ./drover
import ./headless { Game, screen_after, screen_of }

// ## Keys

test "an arrow or a letter moves Hermes" {
  expect screen_after("").contains("░░}H")
  expect not screen_after(each("d", "\x1b[C")).contains("░░}H")
}

test "each arrow and each of w, a, s and d walks Hermes its own way on the screen" {
  (letter, arrow, right, down) = each(
    ("w", "\x1b[A", 0, -1),
    ("d", "\x1b[C", 2, 0),
    ("s", "\x1b[B", 0, 1),
    ("a", "\x1b[D", -2, 0),
  )

  // After one step east, there's room on every side of him.
  (column, row) = place_of(screen_after("d"), "}H")
  screen = screen_after("d{each(letter, arrow)}")
  expect place_of(screen, "}H") == (column + right, row + down)
  expect screen.contains("Apollo sets out in 32.")
}

test "z waits, c calls and space turns the herd, and no other key plays" {
  // Hermes overtakes the backing herd, so that a call and a wait differ.
  var game = Game.new()
  game.press("\r {"d".repeat(16)}")
  expect game.app.night.has_straggler()

  (key, action) = each(
    ("z", some(Action.wait)),
    ("c", some(Action.call)),
    (" ", some(Action.turn_herd)),
    ("x1\r\t", none),
  )
  var expected = copy game.app.night
  if action is some(meant) { expected.play(meant) }
  game.press(key)
  expect game.app.night.herd == expected.herd and game.app.night.beat == expected.beat
  expect game.app.night.hermes == expected.hermes and game.app.page() == :night
}

test "r begins the chosen night again, even from its ending, and escape closes the rules" {
  expect screen_after("?3dd r") == screen_after("?3")
  expect screen_after("?3{lose}").contains("You hid")
  expect screen_after("?3{lose}r")
    == screen_after("?3").replace("Kithairon        ", "Kithairon  best 0")

  var game = Game.new()
  game.send(:key(:escape, :plain))
  expect game.screen == screen_after("")
}

test "reading the rules doesn't disturb the night, and r begins it again" {
  expect screen_after("zz?").contains("choose a night")
  expect screen_after("zz?zz\r") == screen_after("zz")
  expect screen_after("dd r") == screen_after("")
}

test "q quits from every page" {
  var game = Game.new(each((80, 24), (20, 5)))
  game.press(each("", "n4", "\r", "\r{lose}", "\r{lose}h "))
  expect not game.session.has_quit()
  game.press("q")
  expect game.session.has_quit()
}

test "with Caps Lock on, D walks and R restarts" {
  expect screen_after("DDD") == screen_after("ddd")
  expect screen_after("DDD").contains("Apollo sets out in 31.")
  expect screen_after("DDDR").contains("Apollo sets out in 34.")
}

// What's on the screen after a key, once the terminal is large enough, and whether the game has
// quit.
fn outcome(take app: App, size: (Int, Int), key: Char) -> (Text, Bool) {
  var game = Game.new(size, app)
  game.press("{key}")
  (screen_of(game.app), game.session.has_quit())
}

test "every letter does the same in either case, on every page and in a terminal of any size" {
  (shown, size) = (each(Page.all), each((80, 24), (60, 24)))
  var app = App.new(1)

  // Hermes overtakes the backing herd, so that a call and a wait differ.
  app.play(:turn_herd)
  for _ in 0..16 { app.play(:walk(:east)) }
  if shown == :question { app.open_question() }
  if shown is not :rules | :question { app.close_rules() }
  if shown == :watching { app.watch() }
  while app.page() != shown { app.play(:wait) }

  for letter in "abcdefghijklmnopqrstuvwxyz".chars {
    expect outcome(app, size, letter.upper_ascii()) == outcome(app, size, letter)
  }
}

test "any keys leave a page on the screen" (choices: List<(u8, u8)>) {
  set_time_limit(120s)
  var game = Game.new()
  for (choice, times) in choices.first_items(12) {
    events = game.session.active_events().filter(event => event is not :key(:char('q' | 'Q'), _))
    for _ in 0..=times % 16 { game.session.send_event(events[choice % events.size]) }
    game.render()
    expect game.screen.contains("q quit")
  }
}

// ## Pages

test "a small terminal is asked to grow" {
  expect screen_after("", each((79, 24), (80, 23))).contains("at least 80 by 24")
}

test "a terminal that shrinks mid-night ignores the keys, and has the same screen once it's restored" {
  var game = Game.new()
  game.press("1ddd")
  before = copy game.screen
  expect before.contains("Apollo sets out in 31.")

  game.session.resize((79, 24))
  for keys in ["", "dd", " ", "r", "?"] {
    game.press(keys)
    expect game.screen.trim() == "Make the terminal at least 80 by 24, or press q to quit."
  }

  game.session.resize((80, 24))
  game.render()
  expect game.screen == before
}

test "a large terminal has the game in its middle" {
  expect screen_after("", (120, 40)).lines()[8].starts_with("{" ".repeat(21)}Night 1")
}

test "each night can be drawn at every beat of a chase" {
  set_time_limit(120s)
  var app = App.new(1), seen_chasing = false
  app.begin(each(1, 2, 3, 4, 5, 6, 30, 99))
  while app.page() == :night {
    app.play(drover.next_action(app.night, :everywhere))
    if screen_of(app).contains("Apollo has seen the herd!") { seen_chasing = true }
  }

  expect seen_chasing and screen_of(app).contains("You hid")
}

test "the night ends with a count, and a map that's traced out a step at a time" {
  var game = Game.new()
  expect game.screen.contains("HERMES AND THE BACKWARD HERD")
  game.press("\r{lose}")
  expect game.screen.contains("You hid 0 of 5 cattle. Apollo took back 5.")
  expect game.screen.contains("and never left the road.") and not game.screen.contains("━")
  for _ in 0..10 {
    game.session.advance(trace_time)
    game.render()
  }

  expect game.screen.contains("┏━━━━━┓") and game.session.next_timeout() is none
}
