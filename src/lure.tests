// Draws Apollo off his search for the tests, as a cow might.
import random { Rng }
import ./apollo { Apollo }
import ./land { Land }

// He takes his first step toward a cow that's somewhere in plain sight, and out of reach.
pub fn show_cow(edit apollo: Apollo, land: Land, edit rng: Rng) {
  in_sight = land.floor.keys()
    .filter(cell => 1 < cell.distance_to(apollo.at) <= 6 and land.is_clear_between(cell, apollo.at))
  apollo.step(land, rng.choice(in_sight))
}
