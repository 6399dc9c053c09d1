// The first five nights of the theft, from Apollo's pasture to the cave.
import ./chart
import ./grid { Cell }
import ./night { Hours, Night }

// `pursuit` is the herd's head start, in beats. It's set so that a plain trot is overtaken.
pub table Chapter | title: Str                  | cows: Size | pursuit: Size | hint: Str {
  pieria          | "The Pastures of Pieria"    | 5          | 34            | "Walk the herd backward out of the first fork, and watch the ☼ sign there."
  onchestus       | "The Meadows of Onchestus"  | 6          | 48            | "Cows dawdle on grass, so keep close. A long dead end buys the most time."
  kithairon       | "The Crags of Kithairon"    | 7          | 33            | "Rock takes no prints, so save your backward steps for sand."
  alpheios        | "The Fords of the Alpheios" | 7          | 30            | "One wrong way loops around, and could bring him out in front of you."
  pylos           | "The Sands of Pylos"        | 8          | 29            | "He's close behind. Only the last cows' prints count, so turn late."
}

const pieria: [u8] = embed "maps/pieria.txt"
const onchestus: [u8] = embed "maps/onchestus.txt"
const kithairon: [u8] = embed "maps/kithairon.txt"
const alpheios: [u8] = embed "maps/alpheios.txt"
const pylos: [u8] = embed "maps/pylos.txt"

table drawing(chapter: Chapter) -> [u8] {
  :pieria    => pieria
  :onchestus => onchestus
  :kithairon => kithairon
  :alpheios  => alpheios
  :pylos     => pylos
}

// The forks at which a player who follows the herd does well to turn it.
pub table good_forks(chapter: Chapter) -> List<Cell> {
  :pieria    => [Cell { x: 12, y: 7 }]
  :onchestus => [Cell { x: 12, y: 2 }, Cell { x: 22, y: 2 }, Cell { x: 37, y: 7 }]
  :kithairon => [Cell { x: 7, y: 12 }, Cell { x: 27, y: 2 }]
  :alpheios  => [Cell { x: 7, y: 12 }, Cell { x: 27, y: 12 }]
  :pylos     => [Cell { x: 27, y: 2 }, Cell { x: 32, y: 12 }]
}

pub fn Chapter.begin(self, seed: u64) -> Night {
  Night.new(chart.parse(drawing(self)), Hours { pursuit: @pursuit }, seed)
}
