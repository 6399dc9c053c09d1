// What several tests need to know about night 1.
import ./drover
import ./grid { Cell }
import ./night { Night }
import ./story { Chapter }

// The road leaves it to the south, and a side canyon to the north.
pub const first_fork = Cell { x: 12, y: 7 }

// The finished night, which was won by turning the herd at that fork alone.
pub fn fooled_once() -> Night {
  drover.play_out(Chapter.pieria.begin(1), :at_forks([first_fork]))
}
