// Finds a land and a head start for each night in the wilds, and prints src/sites.stet. It takes
// minutes, which is why the game has the answers built in.
import cores
import /src/band { WildNumber, band_of }
import /src/terrain
import ./balance
import ./layout

const preamble = """
  // The seed of each wild night's land, its head start, and the forks at which to turn the herd.
  // survey/main.stet printed this. Players' best counts are for these lands, so keep them.
  import ./band \{ WildNumber }

  pub table site(number: WildNumber) -> (u64, Size, [(Int, Int)]) \{
  """

// Each night tries its own run of seeds.
const seeds_per_night = 1_000_000

fn survey(number: WildNumber) -> Text {
  band = band_of(number)
  for attempt in 0..seeds_per_night {
    seed = u64(number * seeds_per_night + attempt)
    map = terrain.make(seed, band.cows, band.has_loop)
    if not layout.suits(map, band) { continue }
    (pursuit, forks) = balance.strike(map) else continue
    turns = forks.map(fork => "({fork.x}, {fork.y})").join(", ")
    return "  {"{number}".pad_end(2)} => ({seed}, {pursuit}, [{turns}])"
  }

  panic("no seed suits night {number}")
}

fn main() {
  rows = cores.map(List.filled_by(94, i => WildNumber(6 + i)), survey)
  Console.print("{preamble}\n{rows.join("\n")}\n}")
}
