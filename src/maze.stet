// The plan of a wild land: which clearings it has, and which of them are joined by passes.
//
// The nights in src/sites.stet were chosen for the lands that their seeds give. So after any change
// to what this draws from `rng`, survey them again.
import random { Rng }
import ./grid { Cell, Heading, opposite }
import ./land
import ./trail

// The most clearings that are left as solid cliff.
const most_left_out = 3

// How often a canyon breaks off, and a new one branches from somewhere else.
const branching = 0.2

// The pasture and the cave's clearing are dead ends.
pub data Maze { passes: Map<Cell, List<Heading>>, pasture: Cell, cave: Cell }

pub fn grow(edit rng: Rng, has_loop: Bool) -> Maze {
  (across, down) = (land.width / trail.spacing, land.height / trail.spacing)

  // The pasture is at one end of the land.
  pasture =
    trail.clearing_of(Cell { x: rng.below(2) * (land.width - 1), y: rng.below(land.height) })
  var maze = Maze { passes: Map(), pasture, cave: pasture }
  var steps = Map.of_pairs([(pasture, 0)]), tip = pasture
  size = across * down - rng.below(most_left_out + 1)
  while steps.size < size {
    if rng.chance(branching) or fresh_ways(steps, tip).is_empty() {
      roots =
        steps.keys().filter(root => root != pasture and not fresh_ways(steps, root).is_empty())
      tip = rng.choice(roots) else tip
    }

    way = rng.choice(fresh_ways(steps, tip)) else break
    maze.join(tip, way)
    steps[beyond(tip, way)] = (steps.get(tip) else panic("the tip has been reached")) + 1
    tip = beyond(tip, way)
  }

  farthest = steps.entry_list().max_by(entry => entry.value) else panic("it has the pasture")
  maze.cave = farthest.key
  if has_loop { maze.add_loop(edit rng) }
  maze
}

pub fn Maze.has_pass(self, clearing: Cell, way: Heading) -> Bool {
  @passes.get(clearing) is some(ways) and ways.has(way)
}

pub fn Maze.is_fork(self, clearing: Cell) -> Bool {
  @passes.get(clearing) is some(ways) and ways.size > 2
}

fn beyond(clearing: Cell, way: Heading) -> Cell { clearing.step(way, trail.spacing) }

// The ways that lead from a clearing to one that hasn't been reached.
fn fresh_ways(reached: Map<Cell, Int>, clearing: Cell) -> List<Heading> {
  Heading.all.filter(way => {
    next = beyond(clearing, way)
    0 <= next.x < land.width and 0 <= next.y < land.height and not reached.has(next)
  })
}

fn Maze.join(edit self, clearing: Cell, way: Heading) {
  @passes.get_or_insert(clearing, []).push(way)
  @passes.get_or_insert(beyond(clearing, way), []).push(opposite(way))
}

// Breaks through one cliff between two clearings.
fn Maze.add_loop(edit self, edit rng: Rng) {
  inner = @passes.keys().filter(clearing => clearing != @pasture and clearing != @cave)
  walls = inner.flat_map(clearing => {
    Heading.all
      .filter(way => inner.has(beyond(clearing, way)) and not @has_pass(clearing, way))
      .map(way => (clearing, way))
  })

  if rng.choice(walls) is some((clearing, way)) { @join(clearing, way) }
}
