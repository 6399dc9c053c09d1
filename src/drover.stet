// A simple player, which keeps behind the last cow and never looks ahead. It plays the winning
// drive that `h` shows. The survey and the tests also use it, to judge whether a night is fair.
import ./cow { Gait }
import ./grid { Cell, Heading, opposite }
import ./night { Action, Night }
import ./trail

// Where the herd is walked backward. A fork is named by its clearing.
pub type Plan = nowhere | everywhere | at_forks(List<Cell>)

// `gap` is how many steps it keeps behind the last cow.
pub fn play_out(take night: Night, plan: Plan, gap: Int = 2) -> Night {
  while not night.is_over() { night.play(next_action(night, plan, gap)) }
  night
}

pub fn next_action(night: Night, plan: Plan, gap: Int = 2) -> Action {
  if wanted_gait(night, plan) != night.herd.gait { return :turn_herd }

  last =
    night.herd.loose().max_by(cow => night.to_cave.at(cow.at)) else panic("the night isn't over")
  walk_toward(night, heels(night, last.at, gap))
}

// The places within `gap` steps of a cow, at most two, that are farthest from the cave.
fn heels(night: Night, cow: Cell, gap: Int) -> List<Cell> {
  near = List
    .filled_by(25, i => Cell { x: cow.x + i % 5 - 2, y: cow.y + i / 5 - 2 })
    .filter(
      cell => cell.distance_to(cow) <= gap
        and is_free(night, cell)
        and night.land.is_clear_between(cell, cow)
    )
  farthest = near.map(cell => night.to_cave.at(cell)).max()
  near.filter(cell => night.to_cave.at(cell) == farthest)
}

fn is_free(night: Night, cell: Cell) -> Bool {
  night.land.is_open(cell) and not night.herd.has_cow_at(cell)
}

// Spreads out from the goals, around cliffs and cows, until it meets Hermes.
fn walk_toward(night: Night, goals: [Cell]) -> Action {
  var reached = copy goals, next = 0
  while next < reached.size and not goals.has(night.hermes) {
    for heading in Heading.all {
      cell = reached[next].step(heading)
      if cell == night.hermes { return :walk(opposite(heading)) }
      if is_free(night, cell) { _ = reached.push_unique(cell) }
    }

    next += 1
  }

  :wait
}

fn wanted_gait(night: Night, plan: Plan) -> Gait {
  is_backward = match plan {
    :nowhere => false
    :everywhere => true
    :at_forks(forks) => forks.any(fork => is_leaving(night, fork))
  }

  if is_backward { :backward } else { :trot }
}

// Whether the tail of the herd is in the pass that leads from this fork toward the cave.
fn is_leaving(night: Night, fork: Cell) -> Bool {
  onward = trail.passes(night.land, fork).min_by(heading => night.to_cave.at(fork.step(heading, 3)))
    else panic("a fork has passes")
  pass = trail.pass_cells(fork, onward)
  cows = night.herd.loose()
  beyond = night.to_cave.at(fork.step(onward, 3))
  to_come = cows.count(cow => not pass.has(cow.at) and night.to_cave.at(cow.at) > beyond)
  cows.any(cow => pass.has(cow.at)) and to_come <= 3
}
