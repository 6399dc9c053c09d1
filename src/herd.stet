// The cows together: which of them move in a beat, and what has become of each.
import random { Rng }
import ./cow { Cow, Fate, Gait }
import ./grid { Cell, Heading, opposite }
import ./instinct { Senses }
import ./land { Distances, Ground, Land }

// A cow keeps its place in the list all night, whatever its fate.
pub type Herd { pub readonly cows: List<Cow>, pub readonly gait: Gait = :trot }
  // **No two cows stand in one place.**
  claim every i in 0..@cows.size {
    every j in 0..@cows.size {
      if i != j and @cows[i].fate == :loose and @cows[j].fate == :loose {
        @cows[i].at != @cows[j].at
      }
    }
  }

// Whether every cow is clear of the cliffs, and no loose one is in Hermes's cell.
pub spec fn has_room(cows: [Cow], floor: Map<Cell, Ground>, hermes: Cell) -> Bool {
  every cow in cows {
    floor.get(cow.at) is some(:sand | :grass | :rock) and (cow.fate != :loose or cow.at != hermes)
  }
}

// **The count is honest.** No cow appears or vanishes, and one that's hidden or reclaimed stays so.
pub spec fn keeps_count(before: [Cow], after: [Cow]) -> Bool {
  after.size == before.size
    and every i in 0..before.size { before[i].fate == :loose or after[i].fate == before[i].fate }
}

// Whether each cow stayed put, or was loose and took one step, facing the way that its gait says.
pub spec fn step_at_most_once(before: [Cow], after: [Cow], gait: Gait) -> Bool {
  after.size == before.size and every i in 0..before.size {
    after[i].at == before[i].at or has_stepped(before[i], after[i], gait)
  }
}

spec fn has_stepped(before: Cow, after: Cow, gait: Gait) -> Bool {
  sign = if gait == :trot { 1 } else { -1 }
  before.fate == :loose
    and after.at.x == before.at.x + sign * after.facing.dx
    and after.at.y == before.at.y + sign * after.facing.dy
}

// **Prints tell which way the cow faced.** Each cow that left sand or grass has its print there,
// and no other cell's print has changed.
pub spec fn leave_true_prints(before: [Cow], after: [Cow], was: Land, now: Land) -> Bool {
  after.size == before.size
    and (every i in 0..before.size {
      if after[i].at != before[i].at and was.floor.get(before[i].at) is some(:sand | :grass) {
        now.prints.get(before[i].at) == some(after[i].facing)
      }
    })
    and every cell: Cell {
      now.prints.get(cell) == was.prints.get(cell)
        or any i in 0..before.size { before[i].at == cell and after[i].at != cell }
    }
}

// Whether the only fates that changed are of the cows that stepped into the cave, and are hidden.
spec fn hides_on_arrival(before: [Cow], after: [Cow], to_cave: Distances) -> Bool {
  after.size == before.size and every i in 0..before.size {
    after[i].fate
      == if after[i].at != before[i].at and to_cave.is_zero_at(after[i].at) {
        :hidden
      } else {
        before[i].fate
      }
  }
}

// Every cow is counted under exactly one fate.
pub proof fn counts_add_up(herd: Herd) {
  claim herd.count(:loose) + herd.count(:hidden) + herd.count(:reclaimed) == herd.cows.size
}

pub fn Herd.new(cells: [Cell], facing: Heading) -> Herd {
  proved require every i in 0..cells.size {
    every j in 0..i { cells[i] != cells[j] }
  }

  Herd { cows: cells.map(at => Cow { at, facing }) }
}

pub fn Herd.count(self, fate: Fate) -> Size { @cows.count(cow => cow.fate == fate) }

pub fn Herd.loose(self) -> List<Cow> { @cows.filter(cow => cow.fate == :loose) }

pub fn Herd.has_cow_at(self, cell: Cell) -> Bool {
  @cows.any(cow => cow.fate == :loose and cow.at == cell)
}

// Every cow spins on the spot, and changes to the other gait.
pub fn Herd.turn(edit self) {
  claim keeps_count(old @cows, @cows)

  @gait = if @gait == :trot { :backward } else { :trot }
  for edit cow in @cows { cow.facing = opposite(cow.facing) }
}

// Apollo takes back the loose cow in this cell.
pub fn Herd.give_up(edit self, cell: Cell) {
  claim keeps_count(old @cows, @cows)
  claim every i in 0..@cows.size { @cows[i].at == cell or @cows[i] == (old @cows)[i] }

  for edit cow in @cows {
    if cow.fate == :loose and cow.at == cell { cow.fate = :reclaimed }
  }
}

// Moves the herd for one beat.
pub fn Herd.move(edit self, edit land: Land, senses: Senses, edit rng: Rng) {
  claim keeps_count(old @cows, @cows)
  claim identical(land.floor, old land.floor)
  claim if has_room(old @cows, land.floor, senses.hermes) {
    has_room(@cows, land.floor, senses.hermes)
  }

  claim hides_on_arrival(old @cows, @cows, senses.to_cave)
  claim @gait == old @gait and step_at_most_once(old @cows, @cows, @gait)
  claim leave_true_prints(old @cows, @cows, old land, land)

  movers = @movers(land, senses)
  for edit cow in @cows {
    if cow.rest > 0 { cow.rest -= 1 }
  }

  for turn, index in movers {
    invariant @cows.size == (old @cows).size and @gait == old @gait
    invariant every later in turn..movers.size {
      @cows[movers[later]].at == (old @cows)[movers[later]].at
        and @cows[movers[later]].fate == :loose
    }

    invariant hides_on_arrival(old @cows, @cows, senses.to_cave)
    invariant step_at_most_once(old @cows, @cows, @gait)
    invariant leave_true_prints(old @cows, @cows, old land, land)

    cow = @cows[index]
    free = Heading.all.filter(heading => {
      next = cow.at.step(heading)
      land.is_open(next)
        and next != senses.hermes
        and next != senses.apollo
        and not @has_cow_at(next)
    })

    heading = instinct.choose(cow, @gait, free, senses, edit rng) else continue

    // A cow that's chased away from the cave drags its feet, so Hermes can get around it.
    is_reluctant = not senses.is_calling() and not senses.is_homeward(cow.at, heading)
    @cows[index].step(heading, @gait, edit land)
    if is_reluctant { @cows[index].rest = 1 }
    if senses.to_cave.at(@cows[index].at) == 0 { @cows[index].fate = :hidden }
  }
}

// Lists the cows that will try to step, with the leaders first so that they make room for the rest.
fn Herd.movers(self, land: Land, senses: Senses) -> List<Size> {
  claim every index in result { index < @cows.size and @cows[index].fate == :loose }
  claim result.all_distinct(index => index)

  stirred = @stirred(land, senses)
  var movers = List
    .filled_by(@cows.size, index => Size(index))
    .filter(index => @cows[index].fate == :loose)
    .filter(index => @cows[index].rest == 0 and stirred.has(@cows[index].at))
    .sorted_by(index => senses.to_hermes.at(@cows[index].at))
  if not senses.is_calling() { movers.reverse() }
  movers
}

// Where the cows are that answer a call or take fright. Fright spreads to every cow that's touched.
fn Herd.stirred(self, land: Land, senses: Senses) -> List<Cell> {
  cells = @loose().map(cow => cow.at)
  if senses.is_calling() { return cells.filter(at => senses.answers_call(at)) }

  var frightened =
    cells.filter(at => senses.to_hermes.at(at) <= instinct.flight_distance(land.ground_at(at)))
  var next = 0
  while next < frightened.size {
    for at in cells {
      if at.distance_to(frightened[next]) == 1 { _ = frightened.push_unique(at) }
    }

    next += 1
  }

  frightened
}
