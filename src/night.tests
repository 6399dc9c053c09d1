import ./chart

test "Hermes walks a cell in a beat, and a cliff stops both him and the clock" {
  var night = Night.new(chart.parse("H.#"))
  for _ in 0..3 { night.play(:walk(:east)) }
  expect night.hermes == Cell { x: 1, y: 0 } and night.beat == 1
  night.play(:wait)
  expect night.hermes == Cell { x: 1, y: 0 } and night.beat == 2
}
