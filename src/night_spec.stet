// The terms that the claims in night.stet use. The game never runs any of this, and its numbers are
// written out again on purpose, so that a slip in the game's own shows.
part of night

spec fn takes_time(night: Night, action: Action) -> Bool {
  night.beat < night.hours.dawn
    and (any cow in night.herd.cows { cow.fate == :loose })
    and match action {
      :walk(heading) => night.land.floor.get(Cell {
        x: night.hermes.x + heading.dx,
        y: night.hermes.y + heading.dy,
      }) is some(:sand | :grass | :rock)
      :wait | :call => true
      :turn_herd => false
    }
}

spec fn steps_apart(a: Cell, b: Cell) -> Int { (a.x - b.x).abs() + (a.y - b.y).abs() }

spec fn is_in_plain_sight(floor: Map<Cell, Ground>, from: Cell, to: Cell) -> Bool {
  steps_apart(to, from) <= 6 and land.has_no_cliff_between(floor, from, to)
}

// All that Apollo remembers.
data Hunt { apollo: Apollo, activity: Activity, busy_until: Size }

fn Night.hunt(self) -> Hunt {
  Hunt { apollo: @apollo, activity: @activity, busy_until: @busy_until }
}

// What he does while he sees no cow. This is never given the herd, Hermes or the cave.
fn blind_stride(take hunt: Hunt, land: Land, beat: Size) -> Hunt {
  if beat < hunt.busy_until { return hunt }
  hunt.apollo.step(land, none)
  if trail.is_dead_end(land, hunt.apollo.at) {
    Hunt { ..hunt, activity: :rummaging, busy_until: beat + 10 }
  } else {
    Hunt { ..hunt, activity: :tracking }
  }
}

// His first `count` strides in a beat, of which there are three in all.
fn blind_strides(take hunt: Hunt, land: Land, beat: Size, count: Int) -> Hunt {
  if count >= 1 { hunt = blind_stride(hunt, land, beat) }
  if count >= 2 { hunt = blind_stride(hunt, land, beat) }
  if count >= 3 { hunt = blind_stride(hunt, land, beat) }
  hunt
}

fn blind_beat(take hunt: Hunt, land: Land, beat: Size) -> Hunt {
  blind_strides(hunt, land, beat, 3)
}

// Whether no cow that was in the open could be seen from any cell that he stood in meanwhile.
spec fn went_unseen(before: Night, after: Night) -> Bool {
  before.herd.cows.size == after.herd.cows.size and every i in 0..after.herd.cows.size {
    if before.herd.cows[i].fate == :loose and after.herd.cows[i].fate != :hidden {
      every k in 0..after.apollo.journey.size {
        k < before.apollo.journey.size - 1
          or not is_in_plain_sight(after.land.floor, after.apollo.journey[k], after.herd.cows[i].at)
      }
    }
  }
}

// Whether the only change to the cows is that some loose ones were taken back.
spec fn only_reclaims(before: [Cow], after: [Cow]) -> Bool {
  after.size == before.size and every i in 0..before.size {
    after[i] == before[i]
      or (before[i].fate == :loose and after[i] == Cow { ..before[i], fate: :reclaimed })
  }
}

spec fn are_taken_beside(before: [Cow], after: [Cow], apollo: Cell) -> Bool {
  after.size == before.size and every i in 0..before.size {
    if before[i].fate == :loose and after[i].fate == :reclaimed {
      steps_apart(after[i].at, apollo) <= 1
    }
  }
}
