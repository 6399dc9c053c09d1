// One night of the theft, which moves on by a beat for each thing that Hermes does. This module
// knows nothing about the screen.
import random { Rng }
import ./chart { Chart }
import ./grid { Cell, Heading }
import ./herd { Herd }
import ./instinct { Senses }
import ./land { Distances, Land }

pub type Action = walk(Heading) | wait | turn_herd | call

pub type Night {
  pub readonly land: Land,
  pub readonly cave: List<Cell>,
  pub readonly to_cave: Distances,
  pub readonly hermes: Cell,
  pub readonly herd: Herd,
  pub readonly beat: Int = 0,
  rng: Rng,
}

// The seed decides only how backing cows stumble.
pub fn Night.new(chart: Chart, seed: u64) -> Night {
  Night {
    land: chart.land,
    cave: chart.cave,
    to_cave: chart.land.distances_from(chart.cave),
    hermes: chart.hermes,
    herd: Herd.new(chart.cows),
    rng: random.new(seed),
  }
}

pub fn Night.play(edit self, action: Action) {
  if action is :walk(heading) {
    ahead = @hermes.step(heading)

    // Walking into a cliff takes no time, so a key that's held too long doesn't waste the night.
    if not @land.is_open(ahead) { return }
    if not @herd.has_cow_at(ahead) { @hermes = ahead }
  }

  if action == :turn_herd { @herd.turn() } else { @move_herd(is_calling: action == :call) }
  @beat += 1
}

fn Night.move_herd(edit self, is_calling: Bool) {
  to_hermes = @land.distances_from([@hermes])
  senses = Senses { hermes: @hermes, is_calling, to_hermes, to_cave: @to_cave }
  @herd.move(edit @land, senses, edit @rng)
}
