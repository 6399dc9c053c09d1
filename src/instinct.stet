// Where a cow wants to go. The feel of the herding is all here, and none of the game's promises.
import random { Rng }
import ./cow { Cow, Gait }
import ./grid { Cell, Heading, right_of }
import ./land { Distances, Ground }

// How many steps away a cow hears Hermes call.
pub const earshot = 12

// A backing cow stumbles sideways on one step in this many.
const stumble_odds = 4

// What pulls a cow one way or another, measured against the urge to run straight from Hermes, which
// is 100. A trotting cow smells the spring in the cave, and turns toward it unless Hermes is in the
// way. A backing cow can't see where it's going, and mostly just goes where it's pushed.
const fear = 100
const habit = 15

table thirst(gait: Gait) -> Int {
  :trot     => 120
  :backward => 45
}

// How near Hermes has to be to move a cow. On grass it would rather graze.
pub table flight_distance(ground: Ground) -> Int {
  :grass => 3
  else   => 5
}

// What the herd knows during one beat.
pub data Senses {
  hermes: Cell,
  apollo: Cell?,
  is_calling: Bool,
  to_hermes: read Distances,
  to_cave: read Distances,
}

// Picks one of the `free` headings for a cow that's on the move, or none if it would rather stand.
pub fn choose(cow: Cow, gait: Gait, free: [Heading], senses: Senses, edit rng: Rng) -> Heading? {
  wanted = try if senses.is_calling {
    come(cow, free, senses)
  } else {
    flee(cow, gait, free, senses)
  }

  if gait == :backward and rng.below(stumble_odds) == 0 {
    aside = free.filter(heading => heading == right_of(wanted) or right_of(heading) == wanted)
    return rng.choice(aside)
  }

  wanted
}

fn come(cow: Cow, free: [Heading], senses: Senses) -> Heading? {
  free
    .filter(heading => senses.to_hermes.at(cow.at.step(heading)) < senses.to_hermes.at(cow.at))
    .min_by(heading => away_from(senses.hermes, cow.at, heading))
}

fn flee(cow: Cow, gait: Gait, free: [Heading], senses: Senses) -> Heading? {
  best = try free.max_by(heading => appeal(cow, gait, heading, senses))
  is_cornered = senses.to_hermes.at(cow.at) == 1
  if appeal(cow, gait, best, senses) > habit or is_cornered { best } else { none }
}

fn appeal(cow: Cow, gait: Gait, heading: Heading, senses: Senses) -> Int {
  var total = away_from(senses.hermes, cow.at, heading)
  if senses.to_cave.at(cow.at.step(heading)) < senses.to_cave.at(cow.at) { total += thirst(gait) }
  if heading == cow.course(gait) { total += habit }
  total
}

// This is `fear` for a step straight away from Hermes, and its negative for one straight at him.
fn away_from(hermes: Cell, at: Cell, heading: Heading) -> Int {
  fear * ((at.x - hermes.x) * heading.dx + (at.y - hermes.y) * heading.dy) / at.distance_to(hermes)
}
