// What the nights in the wilds are like. They get harder in three bands.
import ./grid { Cell }

pub type WildNumber = Int where 6 <= it <= 99

// `forks` is the fewest on the road. A band either has a pass that's all rock, by which the road
// leaves a fork, or has no lit rock at all.
pub table Band | cows: Size | forks: Size | has_rock_pass: Bool | has_loop: Bool | hint: Str {
  near         | 5          | 2           | false               | false          | "No lit cell is rock, so the herd can leave false prints at any fork."
  far          | 6          | 3           | true                | false          | "The road leaves a fork over bare rock, where backward steps leave no prints."
  farthest     | 8          | 4           | true                | true           | "The canyons make a loop, and the road leaves a fork over bare rock."
}

pub table band_of(number: WildNumber) -> Band {
  6..=29  => :near
  30..=59 => :far
  60..=99 => :farthest
}

// What sets one wild night apart from the others in its band.
pub data Site {
  // terrain.stet makes the land from this.
  seed: u64,
  // The herd's head start, in beats.
  pursuit: Size,
  // The forks at which a player who follows the herd does well to turn it.
  good_forks: List<Cell>,
}
