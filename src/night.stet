// One night of the theft, which moves on by a beat for each thing that Hermes does. This module
// knows nothing about the screen.
import ./chart { Chart }
import ./grid { Cell, Heading }
import ./land { Land }

pub type Action = walk(Heading) | wait

pub type Night {
  pub readonly land: Land,
  pub readonly cave: List<Cell>,
  pub readonly hermes: Cell,
  pub readonly beat: Int = 0,
}

pub fn Night.new(chart: Chart) -> Night {
  Night { land: chart.land, cave: chart.cave, hermes: chart.hermes }
}

pub fn Night.play(edit self, action: Action) {
  if action is :walk(heading) {
    ahead = @hermes.step(heading)

    // Walking into a cliff takes no time, so a key that's held too long doesn't waste the night.
    if not @land.is_open(ahead) { return }
    @hermes = ahead
  }

  @beat += 1
}
