// A Session runs the view with no terminal.
import ./chart
import ./night { Hours }

// Returns the text on the screen after these keys are typed.
fn screen_after(keys: Str, size: (Int, Int) = (80, 24)) -> Text {
  var night = Night.new(chart.parse("#Hc....=O"), Hours { pursuit: 9, dawn: 9 }, 1)
  var session = ui.Session.new(size)
  _ = session.render((edit provider) => with ui.View = edit provider { show(edit night) })
  session.send_keys(keys)
  session.render((edit provider) => with ui.View = edit provider { show(edit night) }).text()
}

test "an arrow or a letter moves Hermes" {
  expect screen_after("").contains("░░}H")
  expect not screen_after(each("zd", "z\x1b[C")).contains("░░}H")
}

test "a cow shows which way it faces, and leaves arrows behind it" {
  expect screen_after("zz").contains("}H→ → Ω►")
  expect screen_after("zz ").contains("}H→ → ◄Ω")
  expect screen_after("zzc").contains("}H→ ◄Ω← ")
}

test "a small terminal is asked to grow" {
  expect screen_after("", each((79, 24), (80, 23))).contains("at least 80 by 24")
}
