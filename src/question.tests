import ./campaign { Stage }
import ./headless { Game, screen_after }

test "the question shows two digits as they're typed, ignores more, and erases one at a time" {
  (keys, shown) = each(
    ("", ""),
    ("4", "4"),
    ("123", "12"),
    ("35\x7f", "3"),
    ("35\x08", "3"),
    ("123\x7f\x7f\x7f7", "7"),
    ("x-4 r?n", "4"),
  )
  expect screen_after("?n{keys}").contains("Which night? {shown}_")
}

test "the question begins the night that it shows" {
  expect screen_after("?N123\r").contains("Night 12 ")
  expect screen_after("?N123\r?n35\x7f\r").contains("The Crags of Kithairon")
  expect screen_after("?n07\r").contains("Night 7 ")
  expect screen_after("?n0\r42\r").contains("Night 42 ")
}

test "an empty or zero number is refused, and the question is asked again" {
  screen = screen_after("?n{each("\r", "\r0\r", "00\r", "5\x7f\r")}")
  expect screen.contains("Which night? _  Choose a night from 1 to 99.")
  expect not screen_after(each("?n", "?n\r4")).contains("Choose a night from")
}

test "escape leaves the question for the rules, and the night that was being played is still there" {
  var game = Game.new()
  game.press("\rzz?n\r0\r4")
  game.send(:key(:escape, :plain))
  expect game.screen == screen_after("zz?")
  key = each("\r", "n")
  game.press(key)
  expect game.screen == screen_after("zz?{key}")
}

test "n and a number begin any night, whose hint fits on the screen" {
  number = each(1..100)
  (stage, screen) = (Stage.of(number), screen_after("?n{number}\r"))
  expect screen.lines()[0].starts_with(" Night {number}  {stage.title()}")
  expect screen.contains(stage.hint())
}
