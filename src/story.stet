// The five nights of the theft, from Apollo's pasture to the cave.
import ./chart
import ./night { Hours, Night }

const dawn = 200

// `pursuit` is the herd's head start, in beats. It's set so that a plain trot is overtaken.
pub table Chapter | title: Str                  | pursuit: Size {
  pieria          | "The Pastures of Pieria"    | 40
  onchestus       | "The Meadows of Onchestus"  | 56
  kithairon       | "The Crags of Kithairon"    | 33
  alpheios        | "The Fords of the Alpheios" | 30
  pylos           | "The Sands of Pylos"        | 33
}

const pieria: [u8] = embed "maps/pieria.txt"
const onchestus: [u8] = embed "maps/onchestus.txt"
const kithairon: [u8] = embed "maps/kithairon.txt"
const alpheios: [u8] = embed "maps/alpheios.txt"
const pylos: [u8] = embed "maps/pylos.txt"

table drawing(chapter: Chapter) -> [u8] {
  :pieria    => pieria
  :onchestus => onchestus
  :kithairon => kithairon
  :alpheios  => alpheios
  :pylos     => pylos
}

pub fn Chapter.begin(self, seed: u64) -> Night {
  Night.new(chart.parse(drawing(self)), Hours { pursuit: @pursuit, dawn }, seed)
}
