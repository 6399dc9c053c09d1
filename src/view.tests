// A Session runs the view with no terminal.
import ./story { Chapter }

// Returns the text on the screen after these keys are typed.
fn screen_after(keys: Str, size: (Int, Int) = (80, 24)) -> Text {
  var night = Chapter.pieria.begin(1), session = ui.Session.new(size)
  _ = session.render((edit provider) => with ui.View = edit provider { show(edit night) })
  session.send_keys(keys)
  session.render((edit provider) => with ui.View = edit provider { show(edit night) }).text()
}

test "an arrow or a letter moves Hermes" {
  expect screen_after("").contains("░░}H")
  expect not screen_after(each("d", "\x1b[C")).contains("░░}H")
}

test "a cow shows which way it faces, and leaves arrows behind it" {
  expect screen_after("dd").contains("→ → Ω►")
  expect screen_after("dd ").contains("→ → ◄Ω")
  expect screen_after("ddzzzc").contains("◄Ω← ")
}

test "the status lines follow the night" {
  expect screen_after("").contains("hidden 0  loose 5  caught 0")
  expect screen_after("zz").contains("The herd trots forward.   Apollo sets out in 38.")
  expect screen_after(" ").contains("BACKWARD")
  expect screen_after("z".repeat(41)).contains("Apollo has caught a cow!")
}

test "a fork shows which way Apollo will go" { expect screen_after("").contains("☼↑") }

test "a small terminal is asked to grow" {
  expect screen_after("", each((79, 24), (80, 23))).contains("at least 80 by 24")
}

test "the night ends with a count and a map" {
  screen = screen_after("z".repeat(70))
  expect screen.contains("You hid 0 of 5 cattle. Apollo took back 5.")
  expect screen.contains("and never left the road.") and screen.contains("┏━━━━━┓")
}
