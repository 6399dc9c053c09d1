// Makes a wild land from a seed, by cutting a maze's canyons into the cliffs and spreading sand,
// grass and rock through them. Not every seed gives a land that's worth playing.
//
// The nights in src/sites.stet were chosen for the lands that their seeds give. So after any change
// to what this draws from `rng`, survey them again.
import random { Rng }
import ./chart { Chart }
import ./grid { Cell, Heading, right_of }
import ./land { Ground, Land }
import ./maze { Maze }
import ./trail

// How many times it tries to wear a hollow into a canyon's wall.
const weathering = 420

// How often a sharp corner is filled in.
const rounding = 0.5

// The patches of ground, besides the pasture's grass and the cave's rock.
const patches: List<Ground> = [:sand, :sand, :sand, :sand, :sand, :grass, :grass, :rock, :rock]

pub fn make(seed: u64, cows: Size, has_loop: Bool) -> Chart {
  var rng = random.new(seed)
  plan = maze.grow(edit rng, has_loop)
  pasture = dead_end_rows(plan, plan.pasture, -1, 3)
  cave = dead_end_rows(plan, plan.cave, -1, -1)
  var open = dig(plan)
  weather(edit open, plan, edit rng)
  round_corners(edit open, pasture + cave, edit rng)

  var sources = pasture.map(cell => (cell, Ground.grass))
  sources.extend(dead_end_rows(plan, plan.cave, -1, 0).map(cell => (cell, Ground.rock)))
  between =
    plan.passes.keys().filter(clearing => clearing != plan.pasture and clearing != plan.cave)
  for i, clearing in rng.sample(between, patches.size) { sources.push((clearing, patches[i])) }

  Chart {
    land: Land.new(spread(open, sources, edit rng)),
    hermes: pasture[1],
    cows: rng.sample(pasture[3..], cows),
    cave,
  }
}

// Rows of three cells across a lane, from `first` to `last` steps ahead of a clearing's center.
fn rows(clearing: Cell, way: Heading, first: Int, last: Int) -> List<Cell> {
  var cells = List<Cell>()
  for ahead in first..=last {
    for aside in -1..=1 {
      cells.push(clearing.step(way, ahead).step(right_of(way), aside))
    }
  }

  cells
}

// The same, counted toward the way out of a dead end.
fn dead_end_rows(plan: Maze, clearing: Cell, first: Int, last: Int) -> List<Cell> {
  some([way]) = plan.passes.get(clearing) else panic("it's a dead end")
  rows(clearing, way, first, last)
}

// Cuts a straight lane through each pass.
fn dig(plan: Maze) -> Set<Cell> {
  var open = Set<Cell>()
  for clearing, ways in plan.passes {
    for way in ways { open.extend(rows(clearing, way, -1, 2)) }
  }

  open
}

// Wears away the walls, two cells at a time, so that no hollow is too narrow to get a cow out of.
fn weather(edit open: Set<Cell>, plan: Maze, edit rng: Rng) {
  lanes = open.keys()
  for _ in 0..weathering {
    (cell, way) = (lanes[rng.below(lanes.size)], Heading.all[rng.below(4)])
    beside = cell.step(right_of(way))
    if not open.has(beside) or trail.clearing_of(beside) != trail.clearing_of(cell) { continue }
    hollow = [cell.step(way), beside.step(way)]
    if hollow.all(worn => open.has(worn) or can_wear(open, plan, worn)) { open.extend(hollow) }
  }
}

// Whether a cell can be opened without breaking through a wall or widening a fork's pass, either of
// which would let the herd go where Apollo doesn't look. The cave stays at the back of its canyon.
fn can_wear(open: Set<Cell>, plan: Maze, cell: Cell) -> Bool {
  clearing = trail.clearing_of(cell)
  is_inland = 0 < cell.x < land.width - 1 and 0 < cell.y < land.height - 1
  is_inland and clearing != plan.cave and Heading.all.all(way => {
    next = cell.step(way)
    other = trail.clearing_of(next)
    other == clearing
      or not open.has(next)
      or (plan.has_pass(clearing, way) and not plan.is_fork(clearing) and not plan.is_fork(other))
  })
}

// Fills in some of the corners where two straight walls meet, but none that's in line with a
// clearing's center, since Apollo walks there.
fn round_corners(edit open: Set<Cell>, kept: [Cell], edit rng: Rng) {
  for cell in open.keys() {
    center = trail.clearing_of(cell)
    if kept.has(cell) or cell.x == center.x or cell.y == center.y { continue }
    is_corner = Heading.all.any(way => {
      room = rows(cell.step(right_of(way)), way, 0, 2)
      not open.has(cell.step(way, -1))
        and not open.has(cell.step(right_of(way), -1))
        and room.all(inside => open.has(inside))
    })

    if is_corner and rng.chance(rounding) { _ = open.swap_remove(cell) }
  }
}

// Grows each source's ground along the canyons, a random cell at a time, until the patches meet.
fn spread(open: Set<Cell>, sources: [(Cell, Ground)], edit rng: Rng) -> Map<Cell, Ground> {
  var floor = Map.of_pairs(sources), edge = copy sources
  while not edge.is_empty() {
    (cell, ground) = edge.swap_remove(rng.below(edge.size))
    for way in Heading.all {
      next = cell.step(way)
      if not open.has(next) or floor.has(next) { continue }
      floor[next] = ground
      edge.push((next, ground))
    }
  }

  floor
}
