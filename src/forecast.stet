// Works out which way Apollo will go at each fork if the prints stay as they are, so that the
// player can see whether a trick has worked.
import ./apollo { Apollo }
import ./grid { Cell, Heading }
import ./land { Land }
import ./trail

// Sends a copy of him through the rest of his search, and notes his choice when he's next at each
// fork. A fork isn't listed if he'll have no choice left there, or will run across it.
pub fn choices(take scout: Apollo, land: Land) -> Map<Cell, Heading> {
  var found = Map<Cell, Heading>(), passed = Set<Cell>()
  while not scout.has_run_out(land) {
    at = scout.at
    has_choice =
      scout.is_choosing() and Heading.all.count(heading => scout.is_new_way(land, at, heading)) > 1
    if passed.add(at) and has_choice and scout.choose(land, at) is some(heading) {
      found[at] = heading
    }

    scout.step(land, none)
  }

  found
}
