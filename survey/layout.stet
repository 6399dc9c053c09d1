// Judges a land by its map alone.
import /src/band { Band }
import /src/chart { Chart }
import /src/grid { Cell }
import /src/journey
import /src/land { Ground, Land }
import /src/night { Hours, Night }
import /src/trail

pub fn suits(map: Chart, band: Band) -> Bool {
  road = road_of(map)
  road_forks = trail.forks(map.land).filter(fork => road.has(fork))

  // The road is about as long as on the first five nights. On a much shorter one, a herd could back
  // all the way.
  55 <= map.land.distances_from(map.cave).at(map.hermes) <= 85
    and road_forks.size >= band.forks
    and is_varied(map.land)
    and (if band.has_rock_pass {
      has_rock_pass(map.land, road)
    } else {
      not has_lit_rock(map.land)
    })
    and is_only_road(map.land, road)
    and is_only_road(center_lines(map.land), road)
    and not has_pillar(map.land)
}

// The clearings from the pasture to the cave.
pub fn road_of(map: Chart) -> List<Cell> {
  night = Night.new(map, Hours { pursuit: 0, dawn: 0 }, 0)
  journey.true_road(night, night.apollo.at).keys()
}

// Whether each ground covers at least an eighth of the land.
fn is_varied(land: Land) -> Bool {
  [Ground.sand, :grass, :rock].all(
    kind => land.floor.count((_, found) => found == kind) * 8 >= land.floor.size
  )
}

fn has_rock_pass(land: Land, road: [Cell]) -> Bool {
  any i in 1..road.size {
    from = road[i - 1]
    trail.is_fork(land, from) and trail.passes(land, from).any(way => {
      from.step(way, trail.spacing) == road[i]
        and trail.pass_cells(from, way).all(cell => land.ground_at(cell) == :rock)
    })
  }
}

fn has_lit_rock(land: Land) -> Bool {
  trail.forks(land).any(fork => {
    trail.passes(land, fork)
      .any(way => trail.pass_cells(fork, way).any(cell => land.ground_at(cell) == :rock))
  })
}

// Whether every way that leaves the road is clearly longer, so that the herd won't split at a loop.
fn is_only_road(land: Land, road: [Cell]) -> Bool {
  (from_start, from_end) =
    (land.distances_from(road.first_items(1)), land.distances_from(road.last_items(1)))
  length = from_end.at(road[0])
  land.floor.keys()
    .filter(cell => cell == trail.clearing_of(cell) and not road.has(cell))
    .all(clearing => from_start.at(clearing) + from_end.at(clearing) >= length + trail.spacing)
}

// The land as Apollo walks it, cutting no corners.
fn center_lines(land: Land) -> Land {
  var floor = copy land.floor
  floor.retain(
    (cell, _) => cell.x == trail.clearing_of(cell).x or cell.y == trail.clearing_of(cell).y
  )
  Land.new(floor)
}

// Whether four clearings make a ring, which looks more like a pillar in a field than like a loop.
fn has_pillar(land: Land) -> Bool {
  land.floor.keys().filter(cell => cell == trail.clearing_of(cell)).any(corner => {
    across = corner.step(:east, trail.spacing).step(:south, trail.spacing)
    trail.has_pass(land, corner, :east)
      and trail.has_pass(land, corner, :south)
      and trail.has_pass(land, across, :west)
      and trail.has_pass(land, across, :north)
  })
}
