// Places and directions. x grows to the east, and y to the south.

// The headings are in clockwise order.
pub table Heading | dx: Int | dy: Int {
  north           | 0       | -1
  east            | 1       | 0
  south           | 0       | 1
  west            | -1      | 0
}

pub table opposite(heading: Heading) -> Heading {
  :north => :south
  :east  => :west
  :south => :north
  :west  => :east
}

pub table right_of(heading: Heading) -> Heading {
  :north => :east
  :east  => :south
  :south => :west
  :west  => :north
}

pub data Cell { x: Int, y: Int }

pub fn Cell.step(self, heading: Heading, count: Int = 1) -> Cell {
  Cell { x: @x + heading.dx * count, y: @y + heading.dy * count }
}

// The number of steps to `other`, if no cliff were in the way.
pub fn Cell.distance_to(self, other: Cell) -> Int { (@x - other.x).abs() + (@y - other.y).abs() }

test "a step the opposite way undoes a step" {
  heading = each(Heading.all)
  start = Cell { x: 3, y: 4 }
  expect start.step(heading).distance_to(start) == 1
  expect start.step(heading).step(opposite(heading)) == start
  expect right_of(right_of(heading)) == opposite(heading)
}
