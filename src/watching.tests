// Watching a night being won, as the player sees it. app.tests has the drive itself.
import /test/keys { lose }
import ./app { App }
import ./drawn { place_of }
import ./headless { Game, screen_after, screen_of }

test "h on the last map begins a drive that only space moves on" {
  opening = screen_after("{lose}h")
  expect opening.contains("Apollo sets out in 34.") and opening.contains("space next action")
  expect opening.lines()[1..22] == screen_after("").lines()[1..22]
  expect screen_after("{lose}hdzcwash\x1b[C\r1n") == opening
  (column, row) = place_of(opening, "}H")
  expect screen_after("{lose}h ").contains("Watching: walk north.")
  expect place_of(screen_after("{lose}h "), "}H") == (column, row - 1)
  expect screen_after(lose).contains("h watch a win") and screen_after("dh") == screen_after("d")
}

test "a watched drive ends on the last map with the whole herd hidden, and earns nothing" {
  watched = "{lose}h{" ".repeat(250)}"
  expect screen_after(watched).contains("You hid 5 of 5 cattle.")
  expect screen_after("{watched}dz?").contains("The Pastures of Pieria     hid 0")
  expect screen_after("{watched}?").contains("Won 0 of 99")
  expect screen_after("{watched}h") == screen_after("{lose}h")
  expect screen_after("{watched}\rddd").contains("Apollo sets out in 45.")
}

test "r stops watching and begins the night for the player" {
  expect screen_after("{lose}h   r").contains("Apollo sets out in 34.")
  expect screen_after("{lose}h   rddd").contains("Apollo sets out in 31.")
  expect screen_after("{lose}h   rddd") == screen_after("{lose}rddd")
}

test "reading the rules keeps a drive's place, and choosing a night ends it" {
  expect screen_after("{lose}h  ? \r ") == screen_after("{lose}h   ")
  expect screen_after("{lose}h  ?{each("1", "n1\r")}ddd") == screen_after("{lose}rddd")
}

table key_named(line: Str) -> Str {
  "Watching: walk north."    => "w"
  "Watching: walk east."     => "d"
  "Watching: walk south."    => "s"
  "Watching: walk west."     => "a"
  "Watching: wait."          => "z"
  "Watching: turn the herd." => " "
  "Watching: call."          => "c"
  else                       => panic("no key is named by {line}")
}

test "a player who types what the advice line names, and has the same stumbles, sees the same night" {
  set_time_limit(120s)
  var app = App.new(1)
  app.begin(each(1, 5, 6, 99))
  app.watch()

  // A drive that's taken over at once is the player's own night, with the drive's stumbles.
  var own = Game.new(app: app)
  own.press("t")
  app.watch_on()
  while app.page() == :watching {
    own.press(key_named(screen_of(app).lines()[22].trim()))
    expect own.app.night.hermes == app.night.hermes and own.app.night.herd == app.night.herd
    app.watch_on()
  }
}
