// What the tests expect of the shape of every land, whether it was drawn by hand or made from a
// seed.
import ./grid { Cell, Heading, right_of }
import ./land { Land }
import ./night { Night }
import ./trail

pub fn expect_reachable(night: Night) {
  for cell, _ in night.land.floor {
    expect 0 < cell.x < land.width - 1 and 0 < cell.y < land.height - 1
    expect night.to_cave.at(cell) >= 0
  }
}

// Apollo's walking relies on this.
pub fn expect_straight_lanes(land: Land) {
  for cell, _ in land.floor {
    center = trail.clearing_of(cell)
    expect cell == center or Heading.all.any(heading => leads_toward(land, cell, heading, center))
    for heading in Heading.all {
      next = cell.step(heading)
      if land.is_open(next) and trail.clearing_of(next) != center {
        expect land.is_clear_between(center, center.step(heading, trail.spacing))
      }
    }
  }
}

fn leads_toward(land: Land, cell: Cell, heading: Heading, goal: Cell) -> Bool {
  next = cell.step(heading)
  land.is_open(next) and next.distance_to(goal) < cell.distance_to(goal)
}

pub fn expect_narrow_forks(land: Land) {
  for fork in trail.forks(land) {
    for heading in trail.passes(land, fork) {
      for side in [-2, 2] {
        expect not [2, 3].all(
          far => land.is_open(fork.step(heading, far).step(right_of(heading), side))
        )
      }
    }
  }
}

pub fn clearings(land: Land) -> List<Cell> {
  land.floor.keys().filter(cell => cell == trail.clearing_of(cell))
}

// Joining the clearings takes one pass fewer than there are of them, and each further one is a
// loop.
pub fn loop_count(land: Land) -> Int {
  ends = clearings(land).sum(clearing => trail.passes(land, clearing).size)
  ends / 2 - (clearings(land).size - 1)
}
