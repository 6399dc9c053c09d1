import ./chart
import ./drover
import ./grid { Cell }
import ./herd { Herd }
import ./night { Hours }

fn App.finish(edit self, plan: drover.Plan) {
  while @page() == :night { @play(drover.next_action(@night, plan)) }
}

test "a worse try doesn't replace the best count" {
  var app = App.new(1)
  app.close_rules()
  app.finish(:at_forks([Cell { x: 12, y: 7 }]))
  app.begin(1)
  app.finish(:everywhere)
  expect app.night.herd.count(:hidden) == 0 and app.best == Map.of_pairs([(Number(1), Size(5))])
}

test "the nights follow in order, and then come the rules" {
  var app = App.new(1)
  app.close_rules()
  for number in 1..=99 {
    expect app.stage.number() == number and app.page() == :night
    app.finish(:nowhere)
    expect app.page() == :ending
    app.go_on()
  }

  expect app.page() == :rules and app.best.size == 99 and app.stage.number() == 1
}

test "a cow that's still out at dawn isn't in the best count" {
  var app = App.new(1)
  app.night = Night.new(chart.parse("HcO,,,,,,,c"), Hours { pursuit: 2, dawn: 2 }, 1)
  for _ in 0..2 { app.play(:wait) }
  expect app.best.get(1) == 1
}

test "each new try stumbles its own way, and its map is traced from the start" {
  var app = App.new(1), herds = List<Herd>()
  for _ in 0..2 {
    app.begin(1)
    expect app.traced == 1
    app.finish(:everywhere)
    app.trace_on()
    herds.push(app.night.herd)
  }

  expect herds[0] != herds[1]
}
