// These check the wilds against the rules' own words and numbers, and use nothing of the survey's.
import crc
import ./grid { Cell, Heading }
import ./land { Ground, Land }
import ./shape
import ./trail

fn wild_night(number: Int, seed: u64 = 0) -> Night { Stage.of(number).begin(seed) }

// Every cell of one shortest way from Hermes to the cave.
fn road(night: Night) -> List<Cell> {
  var cells: List<Cell> = [night.hermes], at = night.hermes
  while not night.cave.has(at) {
    at = Heading.all
        .map(way => at.step(way))
        .filter(next => night.land.is_open(next))
        .min_by(next => night.to_cave.at(next))
      else panic("it's boxed in")
    cells.push(at)
  }

  cells
}

// For each fork on the road, the ground of the six cells by which the road leaves it.
fn road_exits(night: Night) -> List<List<Ground>> {
  var clearings = road(night).map(trail.clearing_of), exits = List<List<Ground>>()
  clearings.dedup()
  for i, fork in clearings[..clearings.size - 1] {
    ways = trail.passes(night.land, fork)
    way = ways.first_where(way => fork.step(way, 5) == clearings[i + 1]) else panic("no pass")
    if ways.size > 2 {
      exits.push(trail.pass_cells(fork, way).map(cell => night.land.ground_at(cell)))
    }
  }

  exits
}

fn lit_grounds(land: Land) -> List<Ground> {
  trail.forks(land)
    .flat_map(fork => trail.passes(land, fork).flat_map(way => trail.pass_cells(fork, way)))
    .map(cell => land.ground_at(cell))
}

test "each wild night has its herd, its forks, every ground and a road of at least 40 steps" {
  number = each(6..100)
  night = wild_night(number)
  (cows, forks) = if number <= 29 { (5, 2) } else if number <= 59 { (6, 3) } else { (8, 4) }
  expect Stage.of(number).title() == "The Wilds of Arcadia"
  expect night.herd.count(:loose) == cows and road_exits(night).size >= forks
  expect road(night).size > 40 and night.herd.cows.all(cow => night.to_cave.at(cow.at) >= 40)
  expect [Ground.sand, :grass, :rock].all(kind => night.land.floor.values().has(kind))
}

test "each wild night has the rock and the loop that it should, and its hint is true" {
  number = each(6..100)
  (night, hint) = (wild_night(number), Stage.of(number).hint())
  if number <= 29 {
    expect not lit_grounds(night.land).has(:rock)
    expect hint == "No lit cell is rock, so the herd can leave false prints at any fork."
    return
  }

  expect road_exits(night).any(exit => exit.all(ground => ground == :rock))
  if number <= 59 {
    expect hint == "The road leaves a fork over bare rock, where backward steps leave no prints."
  } else {
    expect shape.loop_count(night.land) >= 1
    expect hint == "The canyons make a loop, and the road leaves a fork over bare rock."
  }
}

// The middle of each pass, which is where two lands differ even if their walls are worn alike.
fn canyons(land: Land, flips_x: Bool, flips_y: Bool) -> List<(Int, Int)> {
  shape.clearings(land)
    .flat_map(clearing => trail.passes(land, clearing).map(way => clearing.step(way, 2)))
    .map(
      cell => (
        if flips_x { 39 - cell.x } else { cell.x },
        if flips_y { 19 - cell.y } else { cell.y },
      )
    )
    .sorted()
}

test "no two nights have the same canyons, even mirrored" {
  var seen = Set<List<(Int, Int)>>()
  for number in 1..=99 {
    land = Stage.of(number).begin(0).land
    expect seen.add(canyons(land, false, false))
    seen.extend([canyons(land, true, false), canyons(land, false, true), canyons(land, true, true)])
  }
}

test "every try at a night has the same land, herd and head start, and its own stumbles" {
  number = each(6..100)
  var first = wild_night(number, 1), second = wild_night(number, 2)
  expect first.land == second.land and first.cave == second.cave and first.hours == second.hours
  expect first.herd == second.herd and first.hermes == second.hermes
  for _ in 0..20 {
    first.play(drover.next_action(first, :everywhere))
    second.play(drover.next_action(second, :everywhere))
  }

  expect first.land.prints != second.land.prints
}

fn hidden(number: Int, plan: Plan, gap: Int, seed: Int) -> Int {
  drover.play_out(wild_night(number, u64(seed)), plan, gap).herd.count(:hidden)
}

test "in the wilds, a player who follows the herd wins by turning it, and not with one gait" {
  set_time_limit(120s)
  (number, gap) = (each(6..100), each(1, 2))
  (herd, plan) = (wild_night(number).herd.cows.size, Stage.of(number).good_plan())
  expect [1, 2, 3, 4].count(seed => hidden(number, plan, gap, seed) == herd) >= 2
  expect hidden(number, :nowhere, gap, 1) < herd - 1
  expect hidden(number, :everywhere, gap, 1) < herd - 1
}

// Players' best counts are for these very lands, so a change here needs a good reason.
test "the wilds are as they were when they were surveyed" {
  var sum: u32 = 0
  for number in 6..=99 {
    night = wild_night(number)
    cells = List.filled_by(40 * 20, i => night.land.ground_at(Cell { x: i % 40, y: i / 40 }))
    sum = crc.crc32(sum, "{cells} {night.cave} {night.hermes} {night.herd.cows} {night.hours}")
  }

  expect sum == 1997784298
}
