import ./campaign { Stage }
import ./chart
import ./palette
import ./status

// A night on which Apollo never comes.
fn night_on(drawing: Str, seed: u64 = 1) -> Night {
  Night.new(chart.parse(drawing), Hours { pursuit: 100, dawn: 100 }, seed)
}

// A canyon that runs east, with `lane` down its middle. Apollo starts in the lane's third cell.
fn chase(lane: Str, pursuit: Size = 0) -> Night {
  Night.new(chart.parse("\n\n{lane}"), Hours { pursuit, dawn: 100 }, 1)
}

fn Night.repeat(edit self, action: Action, times: Int) {
  for _ in 0..times { @play(action) }
}

// The prints in the top row, from the west.
fn Night.top_prints(self, count: Size) -> List<Heading?> {
  List.filled_by(count, x => @land.print_at(Cell { x, y: 0 }))
}

test "Hermes walks a cell in a beat, and a cliff stops both him and the clock" {
  var night = night_on("cO...H.#")
  night.repeat(:walk(:east), 3)
  expect night.hermes == Cell { x: 6, y: 0 } and night.beat == 1
}

test "a trotting cow runs from Hermes, and its prints point where it went" {
  var night = night_on("Hc.=.........O")
  night.repeat(:walk(:east), 4)
  expect night.herd.cows[0].at == Cell { x: 5, y: 0 }
  expect night.top_prints(6) == [none, :east, :east, none, :east, none]
}

test "a backing cow is slower, and its prints point where it came from" {
  var night = night_on("Hc...........O", u64(each(1..10)))
  night.play(:turn_herd)
  night.repeat(:walk(:east), 12)
  x = night.herd.cows[0].at.x
  expect 1 < x <= 7 and night.top_prints(x)[1..].all(print => print == :west)
}

test "backing cows stumble sideways, and trotting cows don't" {
  field = ".........O\n.........O\nHc.......O\n.........O\n.........O"
  var strayed = 0
  for seed in 0..20 {
    var trotting = night_on(field, u64(seed)), backing = night_on(field, u64(seed))
    backing.play(:turn_herd)
    trotting.repeat(:walk(:east), 6)
    backing.repeat(:walk(:east), 6)
    expect trotting.herd.cows[0].at == Cell { x: 7, y: 2 }
    if backing.herd.cows[0].at.y != 2 { strayed += 1 }
  }

  expect strayed >= 5
}

test "a cow lets Hermes come nearer on grass than on sand" {
  var on_grass = night_on("Hc,,,,,,,O"), on_sand = night_on("Hc.......O")
  on_grass.repeat(:wait, 9)
  on_sand.repeat(:wait, 9)
  expect on_grass.herd.cows[0].at.x == 4 and on_sand.herd.cows[0].at.x == 6
}

test "a running cow stirs one that it touches, even one that's nearer to Hermes" {
  var night = night_on("H,,ccc,,O\n,,,,,c,,O\n,,,ccc,,O")
  night.play(:wait)
  expect not night.herd.has_cow_at(Cell { x: 3, y: 2 })
}

test "a call brings a straggler around Hermes, and leaves the cows that are ahead or out of earshot" {
  var night = night_on("c.........c...H...c...O\n.......................")
  expect night.has_straggler()
  night.repeat(:call, 12)
  expect night.herd.cows[0].at.x == 0 and night.herd.cows[2].at.x == 18
  expect night.to_cave.at(night.herd.cows[1].at) == night.to_cave.at(night.hermes) - 2
}

test "a called cow goes around Hermes on the side that's open" {
  var night = night_on(".c.\n.H#\n..#\n..#\n.O#")
  night.repeat(:call, 8)
  expect night.herd.cows[0].at.y >= 3
}

test "the last cow's prints replace the first one's" {
  var night = night_on("Hc.c..........O")
  night.repeat(:wait, 2)
  expect night.top_prints(5)[1..] == [:east, :east, :east, :east]
  night.play(:turn_herd)
  night.repeat(:walk(:east), 4)
  expect night.top_prints(5)[1..] == [:east, :east, :west, :west]
}

test "cows that reach the cave are hidden, and make room for the rest" {
  var night = night_on("Hccc.O")
  night.repeat(:walk(:east), 4)
  expect night.herd.count(:hidden) == 3 and night.herd.loose().is_empty()
}

test "Apollo waits out the head start, and then takes three steps in a beat" {
  var night = chase("H...................O.c", pursuit: 10)
  night.repeat(:wait, 10)
  expect night.apollo.journey.size == 1
  night.repeat(:wait, 2)
  expect night.apollo.at == Cell { x: 8, y: 2 }
}

test "he sees a cow up to six steps away, and not through a cliff" {
  expect chase("H.......c..O").sighting() == Cell { x: 8, y: 2 }
  expect chase("H........c.O").sighting() is none
  expect chase("H...#c.O\n......").sighting() is none
}

// Open sand, seven cells each way from Apollo, with one cow and perhaps one cliff.
const middle = Cell { x: 7, y: 7 }

fn open_field(cow: Cell, cliff: Cell? = none) -> Night {
  cells = List.filled_by(15 * 15, i => Cell { x: i % 15, y: i / 15 }).filter(cell => cell != cliff)
  field = Chart {
    land: Land.new(Map.of(cells, cell => (cell, Ground.sand))),
    hermes: middle,
    cows: [cow],
    cave: [Cell { x: 0, y: 0 }],
  }

  Night.new(field, Hours { pursuit: 0, dawn: 100 }, 1)
}

test "in every direction, he runs down a cow at six steps and doesn't notice one at seven" {
  (ahead, aside) = (each(Heading.all), each(0..6))
  near = middle.step(ahead, 6 - aside).step(grid.right_of(ahead), aside)
  expect open_field(near.step(ahead)).sighting() is none
  var night = open_field(near)
  expect night.sighting() == near
  night.move_apollo()
  expect night.activity == :chasing and night.apollo.at.distance_to(near) == 5
}

test "a cliff hides a cow only from inside the rectangle between them" {
  (ahead, forward, aside) = (each(Heading.all), each(-1, 0, 3, 4), each(-1, 1, 2, 3))
  cow = middle.step(ahead, 3).step(grid.right_of(ahead), 2)
  cliff = middle.step(ahead, forward).step(grid.right_of(ahead), aside)
  if cliff == cow { return }
  expect (open_field(cow, cliff).sighting() is none) == (0 <= forward <= 3 and 0 <= aside <= 2)
}

test "he reclaims the cows that he reaches, one at a time" {
  var night = chase("H......cc....O")
  night.repeat(:wait, 2)
  expect night.herd.cows.map(cow => cow.fate) == [:reclaimed, :loose]
  night.repeat(:wait, 2)
  expect not night.is_over()
  night.play(:wait)
  expect night.herd.count(:reclaimed) == 2 and night.is_over()
}

test "he takes a cow that's standing where he sets out" {
  var night = chase("##c.H..O")
  night.play(:wait)
  expect night.herd.count(:reclaimed) == 1
}

test "dawn ends the night, and a cow that's still out isn't hidden" {
  var night = night_on("Hc,,,,,,,O")
  night.repeat(:wait, 99)
  expect not night.is_over()
  night.repeat(:wait, 5)
  expect night.is_over() and night.beat == 100 and night.herd.count(:hidden) == 0
}

test "he spends ten beats at a dead end" {
  var night =
    chase("H........#.c.O\n.#########.###\n.#########.###\n.#########.###\n...........###")
  night.repeat(:wait, 11)
  expect night.apollo.at == Cell { x: 7, y: 2 } and night.apollo.journey.size == 6
  night.play(:wait)
  expect night.apollo.at == Cell { x: 4, y: 2 }
}

test "his stop at a dead end is as long when a cow that he can't see has been hidden" {
  var night =
    chase("H........#.c.cO\n.#########.####\n.#########.####\n.#########.####\n...........####")
  night.hermes = Cell { x: 12, y: 2 }
  night.repeat(:wait, 11)
  expect night.herd.count(:hidden) == 1 and night.apollo.journey.size == 6
  night.play(:wait)
  expect night.apollo.at == Cell { x: 4, y: 2 }
}

// He seldom loses sight of a cow in play, so here one turns up somewhere new before each stride.
test "the screen says that he's tracking just when he isn't on his way to where he saw a cow" (
  stage: Stage,
  seed: u64,
) {
  var night = stage.begin(seed), rng = random.new(seed), spot: Cell? = none
  cells = night.land.floor.keys().filter(cell => cell != night.hermes and not night.cave.has(cell))
  for _ in 0..300 {
    night.herd = Herd.new([cells[rng.below(cells.size)]], facing: :east)
    seen = night.sighting()
    night.move_apollo()
    is_caught = night.herd.count(:reclaimed) == 1
    if not is_caught { spot = seen else spot }
    if spot == night.apollo.at { spot = none }

    expected = if is_caught {
      ("Apollo has caught a cow!", palette.alarm)
    } else if seen is not none {
      ("Apollo has seen the herd!", palette.alarm)
    } else if trail.is_dead_end(night.land, night.apollo.at) {
      ("Apollo hunts in a dead end.", palette.apollo)
    } else if spot is not none {
      ("Apollo runs after a glimpse.", palette.alarm)
    } else {
      ("Apollo is reading the tracks.", palette.apollo)
    }

    line = status.pursuit(night)
    expect (line.text, line.style.color) == expected
  }
}

test "turning the herd takes no time" {
  var night = night_on("Hc....O")
  night.play(:turn_herd)
  expect night.beat == 0 and night.herd.gait == :backward and night.herd.cows[0].facing == :west
}

test "Hermes can overtake a cow that's running the wrong way, and drive it home" {
  var night = night_on("O..H.c...........\nO................")
  night.play(:walk(:south))
  night.repeat(:walk(:east), 10)
  expect night.herd.cows[0].at.x < night.hermes.x
  night.repeat(:walk(:west), 12)
  expect night.herd.count(:hidden) == 1
}

test "a call carries twelve steps" {
  distance = each(12, 13)
  var night = night_on("c{".".repeat(distance - 1)}H..O")
  night.play(:call)
  expect night.herd.cows[0].at.x == if distance == 12 { 1 } else { 0 }
}

test "a cow goes away from the cave only with Hermes within two steps, and then at half speed" {
  var left_alone = night_on("O.H..c........"), pressed = night_on("O.H.c.........")
  left_alone.repeat(:wait, 3)
  expect left_alone.herd.cows[0].at.x == 5
  pressed.play(:wait)
  for beat in 1..=6 {
    pressed.play(:walk(:east))
    expect pressed.herd.cows[0].at.x == 5 + beat / 2
  }
}

test "a backing cow stumbles on about one step in four, to either side" {
  var rows = List<Int>()
  for seed in 0..1000 {
    var night = night_on("....O\nHc..O\n....O", u64(seed))
    night.play(:turn_herd)
    night.play(:wait)
    rows.push(night.herd.cows[0].at.y)
  }

  expect 220 <= rows.count(y => y != 1) <= 280
  expect rows.count(y => y == 0) >= 100 and rows.count(y => y == 2) >= 100
}

test "a cow doesn't run onto Apollo" {
  var night = chase("Hc.......O")
  night.play(:wait)
  expect night.herd.cows[0].at.x == 1 and night.herd.cows[0].fate == :reclaimed
}

test "a cow is a straggler once it's two steps behind Hermes" {
  expect night_on("c.H..O").has_straggler()
  expect not night_on(each("cH..O", "Hc..O")).has_straggler()
}
