// Which night begins, and how the screen lists the nights and their best counts.
import /test/keys { lose, win }
import ./app { App }
import ./drover
import ./first_night { first_fork }
import ./headless { screen_after, screen_of }
import ./story { Chapter }

test "a digit chooses a night, and its hint and keys fit on the screen" {
  chapter = each(Chapter.all)
  screen = screen_after("?{Int(chapter) + 1}")
  expect screen.contains(chapter.title)
    and screen.contains(chapter.hint)
    and screen.contains("q quit")
}

test "a wild night opens with its herd and no best, and the same again after r" {
  (number, cows) = each((42, 6), (29, 5), (30, 6), (59, 6), (60, 8))
  screen = screen_after("?n{number}\r")
  expect screen.lines()[0].contains("Night {number}  The Wilds of Arcadia")
  expect screen.lines()[0].contains("loose {cows}") and not screen.contains("best")
  expect screen_after("?n{number}\rdz r") == screen
}

test "going on from night 5 leads to the wilds, which the rules page then lists" {
  heading = screen_after("?5{lose}\r").lines()[0]
  expect heading.contains("Night 6  The Wilds of Arcadia") and heading.contains("loose 5")
  expect screen_after("?5{lose}\r{lose}?").contains(" 6 The Wilds of Arcadia       hid 0")
  expect not screen_after("?").contains("The Wilds")
}

test "going on from night 99 leads to the rules" {
  expect screen_after("?n99\r{lose}\r").contains("HERMES AND THE BACKWARD HERD")
}

test "after night 99, enter begins night 1, even if that one is won" {
  keys = "?1{win}?n99\r{lose}\r"
  expect screen_after(keys).contains("Won 1 of 99") and not screen_after(keys).contains("The Wilds")
  expect screen_after("{keys}\r").starts_with(" Night 1  The Pastures of Pieria  best 5 ")
}

test "the rules page lists the best count of a night that has been finished" {
  expect not screen_after("?").contains("hid 0")
  expect screen_after("{lose}?").contains("The Pastures of Pieria     hid 0")
}

test "a night that's won shows the whole herd hidden, and so does the rules page" {
  var app = App.new(1)
  app.close_rules()
  while app.page() == :night {
    app.play(drover.next_action(app.night, :at_forks([first_fork])))
  }

  expect screen_of(app).contains("hidden 5  loose 0  caught 0")
  app.open_rules()
  expect screen_of(app).contains("The Pastures of Pieria     hid 5")
}

test "the top line has the night's own best once it has one, and the rules page counts the wins" {
  expect screen_after("?").contains("Won 0 of 99") and not screen_after("ddr").contains("best")
  expect screen_after(lose).lines()[0].contains("The Pastures of Pieria  best 0 ")
  expect screen_after("{win}r{lose}r").lines()[0].contains("The Pastures of Pieria  best 5 ")
  expect screen_after("{win}\r{lose}?").contains("Won 1 of 99")
  expect not screen_after("{win}\r").contains("best")
}
