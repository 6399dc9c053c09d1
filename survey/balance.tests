import /src/sites
import /src/terrain

test "a land is refused if its head start is so long that a trot wins, or so short that turning loses" {
  site = sites.site(6)
  map = terrain.make(site.seed, 5, has_loop: false)
  plan = Plan.at_forks(site.good_forks)
  expect needs_both_gaits(map, site.pursuit, 2) and not needs_both_gaits(map, 100, 2)
  expect mostly_wins(map, site.pursuit, plan, 2) and not mostly_wins(map, 0, plan, 2)
}
