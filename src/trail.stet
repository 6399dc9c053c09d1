// The land as a tracker sees it: clearings, the passes between them, and what their prints say.
//
// Every map is drawn on squares of five cells. A square has one clearing, which is named by its
// center. The two cells on each side of a border, with their neighbors on either hand, are a pass.
import ./grid { Cell, Heading, opposite, right_of }
import ./land { Land }

pub const spacing = 5

pub fn clearing_of(cell: Cell) -> Cell {
  Cell { x: cell.x - cell.x % spacing + 2, y: cell.y - cell.y % spacing + 2 }
}

pub fn has_pass(land: Land, clearing: Cell, heading: Heading) -> Bool {
  land.is_open(clearing.step(heading, 2)) and land.is_open(clearing.step(heading, 3))
}

pub fn passes(land: Land, clearing: Cell) -> List<Heading> {
  Heading.all.filter(heading => has_pass(land, clearing, heading))
}

pub fn is_dead_end(land: Land, cell: Cell) -> Bool {
  cell == clearing_of(cell) and passes(land, cell).size == 1
}

pub fn is_fork(land: Land, cell: Cell) -> Bool {
  cell == clearing_of(cell) and passes(land, cell).size > 2
}

pub fn forks(land: Land) -> List<Cell> { land.floor.keys().filter(cell => is_fork(land, cell)) }

// Whether a cell is two or three steps ahead of the clearing, and at most one step to either side.
pub spec fn is_in_pass(cell: Cell, clearing: Cell, heading: Heading) -> Bool {
  (east, south) = (cell.x - clearing.x, cell.y - clearing.y)
  match heading {
    :north => -3 <= south <= -2 and -1 <= east <= 1
    :east => 2 <= east <= 3 and -1 <= south <= 1
    :south => 2 <= south <= 3 and -1 <= east <= 1
    :west => -3 <= east <= -2 and -1 <= south <= 1
  }
}

pub fn pass_cells(clearing: Cell, heading: Heading) -> [Cell; 6] {
  claim every cell: Cell { result.has(cell) == is_in_pass(cell, clearing, heading) }

  (near, far, side) = (clearing.step(heading, 2), clearing.step(heading, 3), right_of(heading))
  [near.step(side, -1), near, near.step(side), far.step(side, -1), far, far.step(side)]
}

// How strongly the prints say that cattle left by this pass. It's negative if they say that cattle
// came out of it. A sideways print says nothing.
pub fn reading(land: Land, clearing: Cell, heading: Heading) -> Int {
  claim result == pass_cells(clearing, heading).sum(cell => pull(land.prints.get(cell), heading))

  cells = pass_cells(clearing, heading)
  leaving = cells.count(cell => land.print_at(cell) == some(heading))
  arriving = cells.count(cell => land.print_at(cell) == some(opposite(heading)))
  leaving - arriving
}

// This is 1 for a print that points along the heading, -1 for one against it, and otherwise 0.
spec fn pull(print: Heading?, heading: Heading) -> Int {
  if print is some(facing) { facing.dx * heading.dx + facing.dy * heading.dy } else { 0 }
}
