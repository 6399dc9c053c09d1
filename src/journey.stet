// Judges Apollo's journey once the night is over, against the road that he should have taken.
import ./grid { Cell }
import ./night { Night }
import ./trail

pub data Step {
  at: Cell,
  // Whether it's in a clearing that isn't on the road to the cave.
  is_astray: Bool,
  // Whether it's his last step on the road before he strays.
  is_wrong_turn: Bool,
}

// There's a Step for each cell of his journey, beginning with the one where he set out.
pub fn judge(night: Night) -> List<Step> {
  cells = night.apollo.journey
  road = true_road(night, cells[0])
  astray = cells.map(cell => not road.has(trail.clearing_of(cell)))
  List.filled_by(cells.size, i => Step {
    at: cells[i],
    is_astray: astray[i],
    is_wrong_turn: not astray[i] and astray.get(i + 1) == some(true),
  })
}

// The clearings on the shortest way from `start` to the cave, in order.
pub fn true_road(night: Night, start: Cell) -> Set<Cell> {
  var road = Set.of([start]), clearing = start
  while not night.cave.any(cell => trail.clearing_of(cell) == clearing) {
    clearing = trail.passes(night.land, clearing)
        .map(heading => clearing.step(heading, trail.spacing))
        .min_by(next => night.to_cave.at(next))
      else panic("every clearing has a pass")
    road.add(clearing)
  }

  road
}
