import ./night { Hours, Night }
import ./shape

type Cows = Size where 1 <= it <= 8

test "any seed gives a land of the shape that the rules rely on" (
  seed: u64,
  cows: Cows,
  has_loop: Bool,
) {
  night = Night.new(make(seed, cows, has_loop), Hours { pursuit: 30, dawn: 200 }, 1)
  shape.expect_reachable(night)
  shape.expect_straight_lanes(night.land)
  shape.expect_narrow_forks(night.land)
  expect night.herd.count(:loose) == cows
  expect shape.loop_count(night.land) == if has_loop { 1 } else { 0 }
}

test "the herd grazes between Hermes and the pasture's one way out, and the cave is on rock" (
  seed: u64,
) {
  map = make(seed, 8, has_loop: true)
  to_cave = map.land.distances_from(map.cave)
  expect trail.is_dead_end(map.land, trail.clearing_of(map.hermes))
  expect map.cows.all(cow => map.land.ground_at(cow) == :grass)
  expect map.cows.all(cow => to_cave.at(cow) <= to_cave.at(map.hermes))
  expect map.cave.size == 3 and map.cave.all(cell => map.land.ground_at(cell) == :rock)
}

// The first once had a fork's pass worn wide, and the second a clearing's center filled in.
test "weathering and rounding leave the forks and the lanes alone" {
  (seed, has_loop) = each((0, false), (5, true))
  land = make(u64(seed), 1, has_loop).land
  shape.expect_narrow_forks(land)
  shape.expect_straight_lanes(land)
}
