// Finds a land and a head start for each night in the wilds, and prints src/sites.stet. It takes
// minutes, which is why the game has the answers built in.
import cores
import /src/band { Site, WildNumber, band_of }
import /src/terrain
import ./balance
import ./layout

const preamble = """
  // Each wild night's site. survey/main.stet printed this. Players' best counts are for these lands,
  // so keep them.
  import ./band \{ Site, WildNumber }
  import ./grid \{ Cell }

  pub table site(number: WildNumber) -> Site \{
  """

// Each night tries its own run of seeds.
const seeds_per_night = 1_000_000

fn survey(number: WildNumber) -> Site {
  band = band_of(number)
  for attempt in 0..seeds_per_night {
    seed = u64(number * seeds_per_night + attempt)
    map = terrain.make(seed, band.cows, band.has_loop)
    if not layout.suits(map, band) { continue }
    (pursuit, good_forks) = balance.strike(map) else continue
    return Site { seed, pursuit, good_forks }
  }

  panic("no seed suits night {number}")
}

fn row(number: WildNumber, site: Site) -> Text {
  forks = site.good_forks.map(fork => "Cell \{ x: {fork.x}, y: {fork.y} }").join(", ")
  fields = "seed: {site.seed}, pursuit: {site.pursuit}, good_forks: [{forks}]"
  "  {"{number}".pad_end(2)} => Site \{ {fields} }"
}

fn source_file(site_of: concurrent fn(WildNumber) -> Site) -> Text {
  rows =
    cores.map(List.filled_by(94, i => WildNumber(6 + i)), number => row(number, site_of(number)))
  "{preamble}\n{rows.join("\n")}\n}"
}

fn main() { Console.print(source_file(survey)) }
