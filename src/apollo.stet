// Apollo's search. This module is never told about Hermes or the cave, and it's told about a cow
// only when he sees one.
import ./grid { Cell, Heading, opposite }
import ./land { Land }
import ./trail

pub type Apollo {
  pub readonly at: Cell,
  // Every cell that he has stood in, in order.
  pub readonly journey: List<Cell>,
  // The clearings that lead from where he began to the one that he's in, with none twice.
  route: List<Cell>,
  // Those, and the clearings that he left with no new way to try.
  searched: Set<Cell>,
  // The center of a clearing, or the place where he last saw a cow.
  goal: Cell,
  // Whether he's on his way to where he last saw a cow, and so is paying no heed to the prints.
  pub readonly is_after_cow: Bool = false,
}
  claim if @is_after_cow { @at != @goal }

  // **The journey is a real walk,** with no jumps, and it ends where he stands.
  claim @journey.last() == some(@at)
  claim every i in 1..@journey.size { are_neighbors(@journey[i - 1], @journey[i]) }

spec fn are_neighbors(a: Cell, b: Cell) -> Bool {
  (a.x == b.x and (a.y - b.y).abs() == 1) or (a.y == b.y and (a.x - b.x).abs() == 1)
}

pub fn Apollo.new(clearing: Cell) -> Apollo {
  Apollo {
    at: clearing,
    journey: [clearing],
    route: [clearing],
    searched: Set.of([clearing]),
    goal: clearing,
  }
}

// Whether a pass leads from this clearing to one that he hasn't searched.
pub fn Apollo.is_new_way(self, land: Land, clearing: Cell, heading: Heading) -> Bool {
  trail.has_pass(land, clearing, heading)
    and not @searched.has(clearing.step(heading, trail.spacing))
}

// Picks the new way whose prints lead on most strongly. A tie goes to the first, clockwise from
// north.
pub fn Apollo.choose(self, land: Land, clearing: Cell) -> Heading? {
  claim if result is some(chosen) { @is_new_way(land, clearing, chosen) }
  claim every other: Heading {
    if @is_new_way(land, clearing, other) {
      result is some(chosen)
        and trail.reading(land, clearing, chosen) >= trail.reading(land, clearing, other)
    }
  }

  Heading.all
    .filter(heading => @is_new_way(land, clearing, heading))
    .max_by(heading => trail.reading(land, clearing, heading))
}

// Whether he has stopped in the center of a clearing to pick his way, and isn't just running across
// it to where he saw a cow.
pub fn Apollo.is_choosing(self) -> Bool { @at == @goal and @at == trail.clearing_of(@at) }

// Takes one step. `seen` is a cow that's in plain sight.
pub fn Apollo.step(edit self, land: Land, seen: Cell?) {
  claim @journey == old @journey + [@at]
  claim land.is_open(@at)

  // **He goes the way that he picks,** and makes for the next clearing on that side.
  claim if seen is none
      and (old self).is_choosing()
      and (old self).choose(land, old @at) is some(way) {
    @at == (old @at).step(way) and @goal == (old @at).step(way, 5)
  }

  // He keeps his goal until he reaches it or sees a cow, and every step takes him nearer to it.
  claim if seen is none and old @at != old @goal { @goal == old @goal }
  claim if seen is some(cow) { @goal == cow }
  claim @at.distance_to(@goal) < (old @at).distance_to(@goal)

  // **He's after a cow from when he sees it until he gets to where it was,** and at no other time.
  claim if seen is some(cow) { @is_after_cow == (@at != cow) }
  claim if seen is none { @is_after_cow == (old @is_after_cow and @at != old @goal) }

  if seen is some(cow) { @goal = cow } else if @at == @goal { @pick_goal(land) }

  // He never needs to go around anything: his goal is in sight, or it's along a straight lane.
  heading = Heading.all.first_where(heading => {
    next = @at.step(heading)
    land.is_open(next) and next.distance_to(@goal) < @at.distance_to(@goal)
  }) else panic("a cliff is between Apollo and his goal")

  next = @at.step(heading)
  @remember(land, trail.clearing_of(next))
  @at = next
  @journey.push(next)
  @is_after_cow = (seen is not none or @is_after_cow) and next != @goal
}

// Brings his route up to the clearing that he's stepping into. If a cow has drawn him back out of
// one that still has a new way, he has yet to search it.
fn Apollo.remember(edit self, land: Land, clearing: Cell) {
  _ = @searched.add(clearing)
  _ = @route.push_unique(clearing)
  while @route.last() is some(left) and left != clearing {
    if @choose(land, left) is not none { @searched.swap_remove(left) }
    _ = @route.pop()
  }
}

// Whether he's back where he began, with nowhere new to go.
pub fn Apollo.has_run_out(self, land: Land) -> Bool {
  @route.first() == some(@at) and @choose(land, @at) is none
}

fn Apollo.pick_goal(edit self, land: Land) {
  proved require @at == @goal
  claim @at == old @at and @journey == old @journey

  clearing = trail.clearing_of(@at)
  if @at != clearing {
    @goal = clearing  // He has lost sight of a cow, and goes back to the trail.
    return
  }

  if @has_run_out(land) { @searched = Set.of([clearing]) }
  @goal = if @choose(land, clearing) is some(heading) {
    clearing.step(heading, trail.spacing)
  } else {
    @route.get(@route.size - 2) else panic("every clearing has a pass")
  }
}

// Whether a pass has prints that point back to the clearing, and none that lead away.
spec fn only_arrives(land: Land, clearing: Cell, heading: Heading) -> Bool {
  has_print(land, clearing, heading, opposite(heading))
    and not has_print(land, clearing, heading, heading)
}

spec fn has_print(land: Land, clearing: Cell, heading: Heading, pointing: Heading) -> Bool {
  trail.pass_cells(clearing, heading).any(cell => land.prints.get(cell) == some(pointing))
}

// **The trick works.** He doesn't take a pass that cattle seem only to have come out of, while he
// has a new way with no such print in it.
pub proof fn backward_prints_turn_him_away(
  apollo: Apollo,
  land: Land,
  fork: Cell,
  used: Heading,
  other: Heading,
) {
  claim if only_arrives(land, fork, used)
      and apollo.is_new_way(land, fork, other)
      and not has_print(land, fork, other, opposite(other)) {
    apollo.choose(land, fork) != some(used)
  }
}
