import ./drover
import ./grid { Cell }

fn App.finish(edit self, plan: drover.Plan) {
  while @page() == :night { @play(drover.next_action(@night, plan)) }
}

test "a worse try doesn't replace the best count" {
  var app = App.new(1)
  app.close_rules()
  app.finish(:at_forks([Cell { x: 12, y: 7 }]))
  app.begin(:pieria)
  app.finish(:everywhere)
  expect app.night.herd.count(:hidden) == 0
    and app.best == Map.of_pairs([(Chapter.pieria, Size(5))])
}

test "the nights follow in order, and then come the rules" {
  var app = App.new(1)
  app.close_rules()
  for chapter in Chapter.all {
    expect app.chapter == chapter and app.page() == :night
    app.finish(:nowhere)
    expect app.page() == :ending
    app.go_on()
  }

  expect app.page() == :rules and app.best.size == 5
}
