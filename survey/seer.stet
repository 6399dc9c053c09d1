// A player that looks ahead. It tries every key at every beat and keeps the most
// promising nights, so it even knows how each cow will stumble. It never turns the herd.
import /src/grid { Cell, Heading }
import /src/night { Action, Night }

// The most cows that it finds a way to hide, following `width` nights at a time.
pub fn best_count(start: Night, width: Size) -> Size {
  actions = Heading.all.map(heading => Action.walk(heading)) + [Action.wait, Action.call]
  var nights: List<Night> = [start], best: Size = 0
  while not nights.is_empty() {
    var next = List<Night>(), reached = Set<List<Cell>>()
    for night in nights {
      for action in actions {
        var tried = copy night
        tried.play(action)
        if tried.beat == night.beat { continue }
        best = max(best, tried.herd.count(:hidden))
        if tried.is_over() or tried.herd.count(:hidden) + tried.herd.count(:loose) <= best {
          continue
        }

        if reached.add(tried.herd.loose().map(cow => cow.at) + [tried.hermes]) { next.push(tried) }
      }
    }

    next.sort_by(night => (night.herd.count(:reclaimed), work_left(night)))
    next.truncate(width)
    nights = next
  }

  best
}

// The last cow counts extra, since it's the one that Apollo comes to first.
fn work_left(night: Night) -> Int {
  cows = night.herd.loose()
  last = cows.max_by(cow => night.to_cave.at(cow.at)) else return 0
  3 * cows.sum(cow => night.to_cave.at(cow.at))
    + 9 * night.to_cave.at(last.at)
    + last.at.distance_to(night.hermes)
}
