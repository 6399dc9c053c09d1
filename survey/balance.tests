import /src/sites
import /src/terrain

test "a land is refused if its head start is so long that a trot wins, or so short that turning loses" {
  (seed, pursuit, forks) = sites.site(6)
  map = terrain.make(seed, 5, has_loop: false)
  plan = Plan.at_forks(forks.map(((x, y)) => Cell { x, y }))
  expect needs_both_gaits(map, pursuit, 2) and not needs_both_gaits(map, 100, 2)
  expect mostly_wins(map, pursuit, plan, 2) and not mostly_wins(map, 0, plan, 2)
}
