// Works out which way Apollo will go at each fork if the prints stay as they are, so that the
// player can see whether a trick has worked.
import ./apollo { Apollo }
import ./grid { Cell, Heading }
import ./land { Land }
import ./trail

// Sends a copy of him through the rest of his search, and notes his next choice at each fork. A
// fork where he has no choice left isn't listed.
pub fn choices(take scout: Apollo, land: Land) -> Map<Cell, Heading> {
  var found = Map<Cell, Heading>()
  while not scout.has_run_out(land) {
    at = scout.at
    has_choice =
      scout.is_choosing() and Heading.all.count(heading => scout.is_new_way(land, at, heading)) > 1
    if has_choice and not found.has(at) and scout.choose(land, at) is some(heading) {
      found[at] = heading
    }

    scout.step(land, none)
  }

  found
}
