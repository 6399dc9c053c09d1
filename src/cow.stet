// One cow, and the print that its step leaves.
import ./grid { Cell, Heading, opposite }
import ./land { Land }

// `rest` is how many beats a cow stands still after each step.
pub table Gait | rest: Size {
  trot         | 0
  backward     | 1
}

// A cow is loose until it's hidden in the cave or reclaimed by Apollo.
pub type Fate = loose | hidden | reclaimed

pub data Cow { at: Cell, facing: Heading, rest: Size = 0, fate: Fate = :loose }

// The way that the cow is going, which is behind it if it's walking backward.
pub fn Cow.course(self, gait: Gait) -> Heading {
  if gait == :trot { @facing } else { opposite(@facing) }
}

// The print appears in the cell that the cow steps out of.
pub fn Cow.step(edit self, heading: Heading, gait: Gait, edit land: Land) {
  claim @at.x == old @at.x + heading.dx and @at.y == old @at.y + heading.dy
  claim @fate == old @fate

  // A trotting cow faces where it goes, and a backing cow faces where it came from.
  claim if gait == :trot { @facing == heading }
  claim if gait == :backward { @facing.dx == -heading.dx and @facing.dy == -heading.dy }

  // **A print points the way that the cow faced.**
  claim if land.floor.get(old @at) is some(:sand | :grass) {
    land.prints.get(old @at) == some(@facing)
  }

  claim every other: Cell {
    other == old @at or land.prints.get(other) == (old land.prints).get(other)
  }

  @facing = if gait == :trot { heading } else { opposite(heading) }
  land.stamp(@at, @facing)
  @at = @at.step(heading)
  @rest = gait.rest
}
