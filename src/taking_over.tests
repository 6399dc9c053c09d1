// Taking over a watched drive, as the player sees it.
import /test/keys { lose, win }
import ./app { App }
import ./grid { Heading }
import ./headless { screen_after, screen_of }
import ./night { Action }

// The screen's lines once night 1 has been lost, its drive begun, and these keys typed.
fn lines_after_watch(keys: Str) -> List<Text> {
  screen_after("{lose}h{keys}").lines().map(line => copy line.trim())
}

test "t takes over a drive, and changes only the advice and help lines" {
  (watching, taken) = (lines_after_watch("   "), lines_after_watch("   t"))
  expect watching[22] == "Watching: walk east." and watching[21].contains("Apollo sets out in 31.")
  expect watching[23] == "space next action  t take over  r play it yourself  ? rules  q quit"
  expect taken[..22] == watching[..22]
  expect taken[22] == "Taken over, so this night earns no best. Press r for one that does."
  expect taken[23].contains("space turn herd") and taken[23] == screen_after("").lines()[23].trim()
}

test "the player walks on from where the drive had got to" {
  screen = screen_after("{lose}h   tddd")
  expect screen.contains("Apollo sets out in 28.")
  expect screen.lines()[1..] == screen_after("wddddd").lines()[1..]
}

test "a herd that's taken over keeps its gait, until space turns it" {
  (keys, gait) = each(("", "walks BACKWARD"), ("T", "walks BACKWARD"), ("T ", "trots forward"))
  line = lines_after_watch("{" ".repeat(11)}{keys}")[21]
  expect line.contains("The herd {gait}.") and line.contains("Apollo sets out in 24.")
}

test "a drive in the wilds can be taken over too" {
  watched = "?n42\r{lose}h     "
  expect screen_after(watched).contains("Watching: walk south.")
  expect screen_after(watched).contains("Apollo sets out in 30.")
  lines = screen_after("{watched}tz").lines()
  expect lines[21].contains("Apollo sets out in 29.")
  expect lines[22].starts_with(" The road leaves a fork over bare rock")
}

test "t on the rules page leaves a drive alone, and reading the rules doesn't hand one back" {
  expect lines_after_watch("   ?{each("t", "nt")}")[..22] == lines_after_watch("   ?")[..22]
  expect lines_after_watch("   ?t\r") == lines_after_watch("   ")
  screen = screen_after("{lose}h   ?t\rt?\rz")
  expect screen.contains("Apollo sets out in 30.") and not screen.contains("Watching")
}

test "t does nothing on the last map of a drive that was watched to its end" {
  watched = " ".repeat(250)
  expect lines_after_watch("{watched}tz ") == lines_after_watch(watched)
}

test "r begins a night that was taken over afresh, and t does nothing in the player's own night" {
  restarted = "{lose}h{" ".repeat(11)}tr"
  expect screen_after(restarted).lines()[1..] == screen_after("").lines()[1..]
  expect screen_after(restarted).contains("Apollo sets out in 34.")
  expect screen_after("{restarted}ddd").contains("Apollo sets out in 31.")
  expect screen_after("{restarted}dddt") == screen_after("{restarted}ddd")
  expect lines_after_watch("   tdt") == lines_after_watch("   td")
}

test "the advice about taking over outlasts the rules page, but not an action" {
  expect lines_after_watch("   t?\r") == lines_after_watch("   t")
  lines = lines_after_watch("   t?\rd")
  expect lines[21].contains("Apollo sets out in 30.")
  expect lines[22] == "Walk the herd backward out of the first fork, and watch the ☼ sign there."
}

test "a drive that's taken over at once earns a best, and h then shows the same drive" {
  won = lines_after_watch("t{win}")
  expect won[21].contains("You hid 5 of 5 cattle.") and won[0].contains("best 5")
  expect lines_after_watch("t{win}t") == won
  again = lines_after_watch("t{win}th   ")
  expect again[22] == "Watching: walk east." and again[21].contains("Apollo sets out in 31.")
  expect again[1..] == lines_after_watch("   ")[1..]
}

test "a win that was taken over part way says that it's no best, and no other win does" {
  taken = "{" ".repeat(87)}ts"
  lines = lines_after_watch(taken)
  expect lines[21].contains("You hid 5 of 5 cattle.") and lines[0].contains("best 0")
  expect lines[23]
    == "enter go on  r try again  h watch a win  ? rules  q quit   Taken over: no best"
  expect lines_after_watch("{taken}r{win}")[0].contains("best 5")
  keys = each("{taken}r", "{taken}r{win}", "t", "t{win}", " ".repeat(88))
  expect not screen_after("{lose}h{keys}").contains("Taken over")
}

test "a drive that's taken over part way has the usual last map, and leads on from it as ever" {
  ended = "{lose}h   t{lose}"
  expect screen_after(ended)
    == screen_after("{lose}rwdd{lose}").replace("q quit", "q quit   Taken over: no best")
  expect screen_after("{ended}h   ") == screen_after("{lose}h   ")
  expect screen_after("{ended}r{win}").contains("best 5")
  expect screen_after("{ended}\r").contains("Night 2 ")
}

test "wherever a drive is taken over, the screen says that it earns no best just when it doesn't" {
  set_time_limit(120s)
  var watched = App.new(1)
  watched.begin(each(1, 5, 99))
  watched.watch()
  while watched.page() == :watching {
    expect not screen_of(watched).contains("Taken over")
    var app = copy watched
    app.take_over()
    is_told = screen_of(app).contains("Taken over, so this night earns no best.")

    // Turning the herd takes no time, and nor does walking into a cliff, but they're actions too.
    for action in Heading.all.map(way => Action.walk(way)) + [Action.wait, :turn_herd, :call] {
      var acted = copy app
      acted.play(action)
      expect not screen_of(acted).contains("Taken over, so")
    }

    while app.page() == :night { app.play(:wait) }
    expect is_told == app.best.counts.is_empty()
    expect is_told == screen_of(app).contains("Taken over: no best")
    watched.watch_on()
  }

  expect not screen_of(watched).contains("Taken over")
}
