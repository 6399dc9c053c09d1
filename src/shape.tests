// What the tests expect of the shape of every land, whether it was drawn by hand or made from a
// seed.
import ./grid { Cell, Heading, right_of }
import ./land { Land }
import ./night { Night }
import ./trail

pub fn expect_reachable(night: Night) {
  for cell, _ in night.land.floor {
    expect 0 < cell.x < land.width - 1 and 0 < cell.y < land.height - 1
    expect night.to_cave.at(cell) >= 0
  }
}

// Apollo's walking relies on this.
pub fn expect_straight_lanes(ground: Land) {
  for cell, _ in ground.floor {
    center = trail.clearing_of(cell)
    expect cell == center or Heading.all.any(heading => leads_toward(ground, cell, heading, center))
    for heading in Heading.all {
      next = cell.step(heading)
      if ground.is_open(next) and trail.clearing_of(next) != center {
        expect ground.is_clear_between(center, center.step(heading, trail.spacing))
      }
    }
  }
}

fn leads_toward(ground: Land, cell: Cell, heading: Heading, goal: Cell) -> Bool {
  next = cell.step(heading)
  ground.is_open(next) and next.distance_to(goal) < cell.distance_to(goal)
}

pub fn expect_narrow_forks(ground: Land) {
  for fork in trail.forks(ground) {
    for heading in trail.passes(ground, fork) {
      for side in [-2, 2] {
        expect not [2, 3].all(
          far => ground.is_open(fork.step(heading, far).step(right_of(heading), side))
        )
      }
    }
  }
}

pub fn clearings(ground: Land) -> List<Cell> {
  ground.floor.keys().filter(cell => cell == trail.clearing_of(cell))
}

// Joining the clearings takes one pass fewer than there are of them, and each further one is a
// loop.
pub fn loop_count(ground: Land) -> Int {
  ends = clearings(ground).sum(clearing => trail.passes(ground, clearing).size)
  ends / 2 - (clearings(ground).size - 1)
}
