// One night of the theft, which moves on by a beat for each thing that Hermes does. This module
// knows nothing about the screen.
part night_spec

import random { Rng }
import ./apollo { Apollo }
import ./chart { Chart }
import ./cow { Cow }
import ./grid { Cell, Heading }
import ./herd { Herd }
import ./instinct { Senses }
import ./land { Distances, Ground, Land }
import ./trail

// How many steps Apollo takes in a beat. Hermes and a trotting cow take one.
const apollo_pace = 3

// How many steps away Apollo sees a cow, if no cliff is in the way.
const sight = 6

// How many beats he takes to send a cow home, which lets the others run.
const beats_to_reclaim = 3

// How many beats he spends looking behind the bushes at a dead end.
const beats_to_rummage = 10

// How many beats each of the game's nights lasts at most.
const beats_to_dawn = 200

// The beats at which Apollo sets out, and at which the sun rises.
pub data Hours { pursuit: Size, dawn: Size = beats_to_dawn }

pub type Action = walk(Heading) | wait | turn_herd | call

pub type Activity = waiting | tracking | rummaging | chasing | reclaiming

pub type Night {
  pub readonly land: Land,
  pub readonly cave: List<Cell>,
  pub readonly to_cave: Distances,
  pub readonly hermes: Cell,
  pub readonly herd: Herd,
  pub readonly apollo: Apollo,
  pub readonly activity: Activity = :waiting,
  pub readonly hours: Hours,
  pub readonly beat: Size = 0,
  // The beat at which Apollo next moves.
  busy_until: Size,
  rng: Rng,
}
  // **No night runs past its dawn.**
  claim @beat <= @hours.dawn

  // **A cow is hidden just when it's in the cave.**
  claim every cow in @herd.cows { (cow.fate == :hidden) == @cave.has(cow.at) }
  claim every cell: Cell { @to_cave.is_zero_at(cell) == @cave.has(cell) }

  // **Nobody stands in a cliff,** and Hermes never shares a cell with a loose cow.
  claim @land.floor.get(@hermes) is some(:sand | :grass | :rock)
  claim herd.has_room(@herd.cows, @land.floor, @hermes)

// The seed decides only how backing cows stumble.
pub fn Night.new(chart: Chart, hours: Hours, seed: u64) -> Night {
  pasture = trail.clearing_of(chart.hermes)
  Night {
    land: chart.land,
    cave: chart.cave,
    to_cave: chart.land.distances_from(chart.cave),
    hermes: chart.hermes,
    herd: Herd.new(chart.cows, facing: trail.passes(chart.land, pasture).first() else :east),
    apollo: Apollo.new(pasture),
    hours,
    busy_until: hours.pursuit,
    rng: random.new(seed),
  }
}

pub fn Night.is_over(self) -> Bool { @beat >= @hours.dawn or @herd.count(:loose) == 0 }

pub fn Night.is_pursued(self) -> Bool { @beat >= @hours.pursuit }

pub fn Night.play(edit self, action: Action) {
  claim herd.keeps_count(old @herd.cows, @herd.cows)

  // Apollo takes back only a cow that's beside him.
  claim are_taken_beside(old @herd.cows, @herd.cows, @apollo.at)

  // **Time passes,** a beat for each action, but for a turn of the herd or a step into a cliff.
  claim @hours == old @hours
  claim @beat == old @beat + if takes_time(old self, action) { 1 } else { 0 }

  // Only a cow's step changes a print, and nothing changes the ground.
  claim herd.step_at_most_once(old @herd.cows, @herd.cows, @herd.gait)
  claim herd.leave_true_prints(old @herd.cows, @herd.cows, old @land, @land)
  claim identical(@land.floor, old @land.floor)

  // **Apollo doesn't cheat.** In a beat when he sees no cow, he does just what he would do if there
  // were no herd, no Hermes and no cave.
  claim if @beat > old @beat and @herd.count(:loose) > 0 and went_unseen(old self, self) {
    if blind_beat((old self).hunt(), @land, old @beat) returns hunt { identical(@hunt(), hunt) }
  }

  // He does nothing between beats, or while he's waiting or busy, whatever is in sight.
  claim if @beat == old @beat or old @beat < old @busy_until {
    identical(@hunt(), (old self).hunt())
  }

  if @is_over() { return }
  if action == :turn_herd { return @herd.turn() }
  if action is :walk(heading) {
    ahead = @hermes.step(heading)

    // Walking into a cliff takes no time, so a key that's held too long doesn't waste the night.
    if not @land.is_open(ahead) { return }
    if not @herd.has_cow_at(ahead) { @hermes = ahead }
  }

  @move_herd(is_calling: action == :call)
  @pursue()
  @beat += 1
}

fn Night.move_herd(edit self, is_calling: Bool) {
  to_hermes = @land.distances_from([@hermes])
  apollo = if @is_pursued() { some(@apollo.at) } else { none }
  detour = if is_calling {
    some(@land.distances_from(@cave.filter(cell => cell != @hermes), avoiding: @hermes))
  } else {
    none
  }

  senses = Senses { hermes: @hermes, apollo, to_hermes, to_cave: @to_cave, detour }
  @herd.move(edit @land, senses, edit @rng)
}

// The cows that Hermes has left behind him, where chasing the others won't move them.
fn Night.stragglers(self) -> List<Cow> {
  @herd.loose().filter(cow => @to_cave.at(cow.at) > @to_cave.at(@hermes) + 1)
}

pub fn Night.has_straggler(self) -> Bool { not @stragglers().is_empty() }

pub fn Night.can_call_straggler(self) -> Bool {
  to_hermes = @land.distances_from([@hermes])
  @stragglers().any(cow => to_hermes.at(cow.at) <= instinct.earshot)
}

// Where the nearest cow is that Apollo can see.
pub fn Night.sighting(self) -> Cell? {
  // **He sees only a real cow that's in plain sight.**
  claim if result is some(cell) {
    is_in_plain_sight(@land.floor, @apollo.at, cell)
      and any cow in @herd.cows { cow.fate == :loose and cow.at == cell }
  }

  // **He overlooks none,** unless he sees another that's at least as near.
  claim every cow in @herd.cows {
    if cow.fate == :loose and is_in_plain_sight(@land.floor, @apollo.at, cow.at) {
      result is some(cell) and steps_apart(cell, @apollo.at) <= steps_apart(cow.at, @apollo.at)
    }
  }

  @herd.cows
    .filter(cow => cow.fate == :loose and can_see(@land, @apollo.at, cow.at))
    .map(cow => cow.at)
    .min_by(cell => cell.distance_to(@apollo.at))
}

fn can_see(land: Land, from: Cell, to: Cell) -> Bool {
  claim result == is_in_plain_sight(land.floor, from, to)

  from.distance_to(to) <= sight and land.is_clear_between(from, to)
}

// Apollo's part of a beat.
fn Night.pursue(edit self) {
  claim are_taken_beside(old @herd.cows, @herd.cows, @apollo.at)
  claim only_reclaims(old @herd.cows, @herd.cows)
  claim identical(@land, old @land) and @beat == old @beat and @hours == old @hours
  claim if @beat < @hours.dawn and @herd.count(:loose) > 0 and went_unseen(old self, self) {
    if blind_beat((old self).hunt(), @land, @beat) returns hunt { identical(@hunt(), hunt) }
  }

  claim if @beat < old @busy_until { identical(self, old self) }

  spec start = self
  for stride in 0..apollo_pace {
    invariant @beat < @busy_until or @herd.cows == start.herd.cows
    invariant only_reclaims(start.herd.cows, @herd.cows)
    invariant if @beat < @hours.dawn and @herd.count(:loose) > 0 and went_unseen(start, self) {
      if blind_strides(start.hunt(), @land, @beat, stride) returns hunt { identical(@hunt(), hunt) }
    }

    spec last = self
    if @beat >= @busy_until and not @is_over() { @move_apollo() }
    prove if went_unseen(start, self) { went_unseen(start, last) }
    prove if went_unseen(start, last) { last.sighting() is none }
  }
}

fn Night.move_apollo(edit self) {
  claim are_taken_beside(old @herd.cows, @herd.cows, @apollo.at)
  claim @beat < @busy_until or @herd.cows == old @herd.cows

  // **He goes for the cow that he sees,** and takes it back if it's beside him.
  claim if (old self).sighting() is some(cow) {
    if steps_apart(cow, old @apollo.at) <= 1 {
      not @herd.has_cow_at(cow) and identical(@apollo, old @apollo)
    } else {
      steps_apart(cow, @apollo.at) < steps_apart(cow, old @apollo.at) and @apollo.is_after_cow
    }
  }

  claim only_reclaims(old @herd.cows, @herd.cows)
  claim @apollo.journey == old @apollo.journey
    or @apollo.journey == old @apollo.journey + [@apollo.at]
  claim if @beat >= old @busy_until and (old self).sighting() is none {
    identical(@hunt(), blind_stride((old self).hunt(), @land, @beat))
  }

  seen = @sighting()
  if seen is some(cow) and cow.distance_to(@apollo.at) <= 1 {
    @herd.give_up(cow)
    @activity = :reclaiming
    @busy_until = @beat + beats_to_reclaim
  } else {
    @apollo.step(@land, seen)
    @activity = if seen is none { :tracking } else { :chasing }
    if seen is none and trail.is_dead_end(@land, @apollo.at) {
      @activity = :rummaging
      @busy_until = @beat + beats_to_rummage
    }
  }
}
