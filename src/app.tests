import ./chart
import ./drover
import ./first_night { first_fork }
import ./grid { Cell }
import ./herd { Herd }
import ./night { Hours }

fn App.finish(edit self, plan: drover.Plan) {
  while @page() == :night { @play(drover.next_action(@night, plan)) }
}

test "a worse try doesn't replace the best count" {
  var app = App.new(1)
  app.close_rules()
  app.finish(:at_forks([first_fork]))
  app.begin(1)
  app.finish(:everywhere)
  expect app.night.herd.count(:hidden) == 0
    and app.best.counts == Map.of_pairs([(Number(1), Size(5))])
}

test "the nights follow in order, and then come the rules" {
  var app = App.new(1)
  app.close_rules()
  for number in 1..=99 {
    expect app.stage.number() == number and app.page() == :night
    app.finish(:nowhere)
    expect app.page() == :ending
    app.go_on()
  }

  expect app.page() == :rules and app.best.counts.size == 99 and app.stage.number() == 1
}

test "a cow that's still out at dawn isn't in the best count" {
  var app = App.new(1)
  app.night = Night.new(chart.parse("HcO,,,,,,,c"), Hours { pursuit: 2, dawn: 2 }, 1)
  for _ in 0..2 { app.play(:wait) }
  expect app.best.counts.get(1) == 1
}

test "each new try stumbles its own way, and its map is traced from the start" {
  var app = App.new(1), herds = List<Herd>()
  for _ in 0..2 {
    app.begin(1)
    expect app.traced == 1
    app.finish(:everywhere)
    app.trace_on()
    herds.push(app.night.herd)
  }

  expect herds[0] != herds[1]
}

fn state_of(night: Night) -> (Cell, Herd, List<Cell>, Size) {
  (night.hermes, night.herd, night.apollo.journey, night.beat)
}

test "on every night, the watched drive is the same win, under the rules that the player has" {
  number = each(1..100)
  var app = App.new(1), other = App.new(2)
  app.begin(number)
  other.begin(number)
  opening = copy app.night
  app.watch()
  other.watch()
  expect app.night.land == opening.land and app.night.cave == opening.cave
  expect app.night.herd == opening.herd and app.night.hours == opening.hours
  expect app.night.hermes == opening.hermes and app.night.beat == 0

  var own = copy app.night
  while app.page() == :watching {
    app.watch_on()
    other.watch_on()
    :drover(some(action)) = app.driver else panic("no action was played")
    own.play(action)
    expect state_of(app.night) == state_of(own) and state_of(other.night) == state_of(own)
  }

  expect app.page() == :ending and own.herd.count(:hidden) == opening.herd.cows.size
  app.play(:wait)
  expect app.best.counts.is_empty()
}

test "wherever a drive is taken over, the same actions finish it alike, and earn only from its start" {
  set_time_limit(120s)
  var watched = App.new(1), taken = List<App>()
  watched.begin(each(1, 6, 99))
  watched.watch()
  while watched.page() == :watching {
    var app = copy watched
    app.take_over()
    expect app.page() == :night and state_of(app.night) == state_of(watched.night)
    taken.push(app)

    watched.watch_on()
    :drover(some(action)) = watched.driver else panic("no action was played")
    for edit earlier in taken { earlier.play(action) }
  }

  expect taken.all(app => app.page() == :ending and state_of(app.night) == state_of(watched.night))
  expect taken[0].best.is_won(watched.stage.number())
  expect taken[1..].all(app => app.best.counts.is_empty())
}
