// The ground that everyone walks on, and the hoofprints in it.
import ./grid { Cell, Heading }

// At two columns for each cell, the land and four lines of text fill an 80 by 24 terminal.
pub const width = 40
pub const height = 20

pub type Ground = sand | grass | rock | cliff

// `floor` has every cell that isn't a cliff. A print is only the way that it points, so nothing can
// tell from it which way the cow was going.
pub type Land { pub readonly floor: Map<Cell, Ground>, pub readonly prints: Map<Cell, Heading> }
  // **Rock takes no print.**
  claim every cell, _ in @prints { @floor.get(cell) is some(:sand | :grass) }

pub fn Land.new(take floor: Map<Cell, Ground>) -> Land { Land { floor, prints: Map() } }

pub fn Land.ground_at(self, cell: Cell) -> Ground { @floor.get(cell) else :cliff }

pub fn Land.is_open(self, cell: Cell) -> Bool { @ground_at(cell) != :cliff }

pub fn Land.print_at(self, cell: Cell) -> Heading? { @prints.get(cell) }

pub fn Land.stamp(edit self, cell: Cell, facing: Heading) {
  // **A cell keeps its newest print,** and the rest of the land is left alone.
  claim if @floor.get(cell) is some(:sand | :grass) { @prints.get(cell) == some(facing) }
  claim every other: Cell {
    other == cell or @prints.get(other) == (old @prints).get(other)
  }

  claim identical(@floor, old @floor)

  if @ground_at(cell) is :sand | :grass { @prints[cell] = facing }
}

pub spec fn is_between(cell: Cell, a: Cell, b: Cell) -> Bool {
  (a.x <= cell.x <= b.x or b.x <= cell.x <= a.x) and (a.y <= cell.y <= b.y or b.y <= cell.y <= a.y)
}

pub spec fn has_no_cliff_between(floor: Map<Cell, Ground>, a: Cell, b: Cell) -> Bool {
  every cell: Cell {
    if is_between(cell, a, b) { floor.get(cell) is some(:sand | :grass | :rock) }
  }
}

// Whether there's no cliff in the rectangle that has these two corners.
pub fn Land.is_clear_between(self, a: Cell, b: Cell) -> Bool {
  claim result == has_no_cliff_between(@floor, a, b)

  for y in min(a.y, b.y)..=max(a.y, b.y) {
    invariant every cell: Cell {
      if is_between(cell, a, b) and cell.y < y { @floor.get(cell) is some(:sand | :grass | :rock) }
    }

    for x in min(a.x, b.x)..=max(a.x, b.x) {
      invariant every cell: Cell {
        if is_between(cell, a, b) and cell.y == y and cell.x < x {
          @floor.get(cell) is some(:sand | :grass | :rock)
        }
      }

      if not @is_open(Cell { x, y }) { return false }
    }
  }

  true
}

// How many steps it is from each cell to the nearest of some others, going around the cliffs.
pub type Distances { steps: Map<Cell, Int> }

pub fn Distances.at(self, cell: Cell) -> Int {
  @steps.get(cell) else panic("a map's open cells are all joined")
}

pub fn Distances.reaches(self, cell: Cell) -> Bool { @steps.has(cell) }

pub spec fn Distances.is_zero_at(self, cell: Cell) -> Bool { @steps.get(cell) == some(0) }

pub fn Land.distances_from(self, starts: [Cell], avoiding: Cell? = none) -> Distances {
  claim every cell: Cell { result.is_zero_at(cell) == starts.has(cell) }

  var steps = Map.of(starts, start => (start, 0)), frontier = Deque<(Cell, Int)>()
  for start in starts { frontier.push_back((start, 0)) }
  while frontier.pop_front() is some((cell, distance)) {
    invariant every entry in frontier { entry.1 >= 0 }

    for heading in Heading.all {
      next = cell.step(heading)
      if not @is_open(next) or next == avoiding or steps.has(next) { continue }
      steps[next] = distance + 1
      frontier.push_back((next, distance + 1))
    }
  }

  Distances { steps }
}
