// Judges a land by playing it. It asks for much more than the rules do, so that they also hold for
// a player who follows the herd a little better or worse than the drover.
import /src/chart { Chart }
import /src/drover { Plan }
import /src/grid { Cell }
import /src/night { Hours, Night }
import /src/trail
import ./layout
import ./seer

// The land has to be fair with a head start that's this many beats longer or shorter.
const leeway = 6

// A head start, and the fewest forks at which to turn the herd, with which turning wins and neither
// gait does alone.
pub fn strike(map: Chart) -> (Size, List<Cell>)? {
  // Apollo gains two steps in three, so if he keeps to the road he overtakes any herd.
  length = map.land.distances_from(map.cave).at(map.hermes)
  pursuit = Size(length * 2 / 3 - 2 * leeway)
  if not needs_both_gaits(map, pursuit + leeway, 3) { return none }

  forks = layout.road_of(map).filter(clearing => trail.is_fork(map.land, clearing))
  turns = try choices(forks).first_where(chosen => {
    mostly_wins(map, Size(pursuit - leeway), :at_forks(chosen), 30)
  })

  is_fair = seer.best_count(begin(map, pursuit, 0), 12) < map.cows.size
    and mostly_wins(map, pursuit, :at_forks(turns), 100)
    and needs_both_gaits(map, pursuit, 100)
    and needs_both_gaits(map, pursuit + leeway, 30)
  if is_fair { (pursuit, turns) } else { none }
}

// Each way to choose up to three of the forks, with the fewest first.
fn choices(forks: [Cell]) -> List<List<Cell>> {
  var found: List<List<Cell>> = [[]]
  for fork in forks {
    found.append(found.filter(chosen => chosen.size < 3).map(chosen => chosen + [fork]))
  }

  found.sorted_by(chosen => chosen.size)
}

// Whether the whole herd is hidden in nine tries out of ten.
fn mostly_wins(map: Chart, pursuit: Size, plan: Plan, tries: Int) -> Bool {
  [2, 1].all(gap => {
    var losses = 0
    for seed in 0..tries {
      if hidden(map, pursuit, plan, gap, seed) < map.cows.size { losses += 1 }
      if losses * 10 > tries { return false }
    }

    true
  })
}

// Whether a trot loses two cows, and backing loses half the herd however it stumbles.
fn needs_both_gaits(map: Chart, pursuit: Size, tries: Int) -> Bool {
  [2, 1].all(gap => {
    hidden(map, pursuit, :nowhere, gap, 0) <= map.cows.size - 2 and every seed in 0..tries {
      hidden(map, pursuit, :everywhere, gap, seed) * 2 <= map.cows.size
    }
  })
}

fn hidden(map: Chart, pursuit: Size, plan: Plan, gap: Int, seed: Int) -> Size {
  drover.play_out(begin(map, pursuit, seed), plan, gap).herd.count(:hidden)
}

// The tests' seeds start at 0, so this leaves them some that the survey hasn't seen.
fn begin(map: Chart, pursuit: Size, seed: Int) -> Night {
  Night.new(map, Hours { pursuit }, u64(1_000 + seed))
}
