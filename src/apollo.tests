import random
import ./campaign { Stage }
import ./chart
import ./first_night { first_fork }
import ./lure
import ./story { Chapter }

// He starts in the west, and comes to a fork with dead ends to the north, east and south.
const crossroads = """
  ###############
  ######...######
  ######...######
  ######...######
  ######...######
  ######...######
  #.............#
  #.H...........#
  #.............#
  ######...######
  ######...######
  ######...######
  ######...######
  ######...######
  """
const west = Cell { x: 2, y: 7 }
const fork = Cell { x: 7, y: 7 }

fn Land.fill(edit self, pass: Heading, facing: Heading) {
  for cell in trail.pass_cells(fork, pass) { @stamp(cell, facing) }
}

// The ways that he leaves the fork, until he's back at the start.
fn departures(land: Land) -> List<Heading> {
  var apollo = Apollo.new(west), ways = List<Heading>()
  for _ in 0..40 {
    from = apollo.at
    apollo.step(land, none)
    if from == fork {
      ways.extend(Heading.all.filter(heading => fork.step(heading) == apollo.at))
    }
  }

  expect apollo.at == west and apollo.has_run_out(land)
  ways
}

test "with no prints, he tries each way once, clockwise from north" {
  expect departures(chart.parse(crossroads).land) == [:north, :east, :south, :west]
}

test "he takes prints that lead away first, and prints that point back last" {
  var land = chart.parse(crossroads).land
  land.fill(:south, facing: :south)
  expect departures(land) == [:south, :north, :east, :west]
  land.fill(:north, facing: :south)
  expect departures(land) == [:south, :east, :north, :west]
}

test "he goes by the majority of a pass's prints, and ignores sideways ones" {
  var land = chart.parse(crossroads).land
  land.fill(:east, facing: :north)
  expect departures(land)[0] == :north
  land.stamp(Cell { x: 9, y: 6 }, :east)
  land.stamp(Cell { x: 10, y: 8 }, :east)
  land.stamp(Cell { x: 10, y: 7 }, :west)
  expect departures(land)[0] == :east
}

test "prints outside the passes don't sway him" {
  var land = chart.parse(crossroads).land
  for x in [7, 8, 11, 12] { land.stamp(Cell { x, y: 7 }, :east) }
  expect departures(land)[0] == :north
}

test "when he has searched everywhere, he starts again" {
  land = chart.parse(crossroads).land
  var apollo = Apollo.new(west)
  for _ in 0..80 { apollo.step(land, none) }
  expect apollo.journey[..41] == apollo.journey[40..]
}

test "he runs to where he saw a cow, and then takes up the search from there" {
  land = chart.parse(crossroads).land
  var apollo = Apollo.new(west)
  apollo.step(land, Cell { x: 6, y: 8 })
  for _ in 0..4 { apollo.step(land, none) }
  expect apollo.at == Cell { x: 6, y: 8 }
  for _ in 0..7 { apollo.step(land, none) }
  expect apollo.at == Cell { x: 7, y: 2 }
}

test "a cow that draws him back out of a pass doesn't make him give up the road beyond it" {
  night = Chapter.pieria.begin(1)
  var land = copy night.land, apollo = night.apollo
  for cell in trail.pass_cells(first_fork, :south) { land.stamp(cell, :south) }
  while apollo.at != first_fork.step(:south, 3) { apollo.step(land, none) }
  apollo.step(land, first_fork.step(:south))
  while apollo.at != first_fork { apollo.step(land, none) }
  apollo.step(land, none)
  expect apollo.at == first_fork.step(:south)
}

test "whatever the prints and wherever cows draw him, he has been everywhere before he gives up" (
  stage: Stage,
  seed: u64,
  chases: u8,
) {
  night = stage.begin(seed)
  var land = copy night.land, apollo = night.apollo, rng = random.new(seed)
  cells = night.land.floor.keys()
  for cell in cells { land.stamp(cell, Heading.all[rng.below(4)]) }
  for _ in 0..chases {
    for _ in 0..rng.below(12) { apollo.step(land, none) }
    lure.show_cow(edit apollo, land, edit rng)
  }

  while not apollo.has_run_out(land) { apollo.step(land, none) }
  expect Set.of(apollo.journey.map(trail.clearing_of)) == Set.of(cells.map(trail.clearing_of))
}
