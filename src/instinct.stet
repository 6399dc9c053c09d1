// Where a cow wants to go. The feel of the herding is all here, and it promises only to pick a way
// that's free.
import random { Rng }
import ./cow { Cow, Gait }
import ./grid { Cell, Heading, opposite, right_of }
import ./land { Distances, Ground }

// How many steps away a cow hears Hermes call.
pub const earshot = 12

// A backing cow stumbles sideways on one step in this many.
const stumble_odds = 4

// What pulls a cow one way or another. It smells the spring in the cave, so it turns that way
// unless Hermes is blocking it.
const fear = 100
const thirst = 110
const habit = 10

// How near Hermes has to be to push a cow away from the cave.
const at_heels = 2

// How near Hermes has to be to move a cow. On grass it would rather graze.
pub table flight_distance(ground: Ground) -> Int {
  :grass => 3
  else   => 5
}

// What the herd knows during one beat.
pub data Senses {
  hermes: Cell,
  apollo: Cell?,
  to_hermes: read Distances,
  to_cave: read Distances,
  // While Hermes is calling, how far it is to the cave by the ways that go around him.
  detour: Distances?,
}

pub fn Senses.is_calling(self) -> Bool { @detour is not none }

pub fn Senses.is_homeward(self, from: Cell, heading: Heading) -> Bool {
  @to_cave.at(from.step(heading)) < @to_cave.at(from)
}

// A call moves the cows in earshot that aren't yet well ahead of Hermes.
pub fn Senses.answers_call(self, at: Cell) -> Bool {
  @to_hermes.at(at) <= earshot and @to_cave.at(at) > @to_cave.at(@hermes) - at_heels
}

// Picks one of the `free` headings for a cow that's on the move, or none if it would rather stand.
pub fn choose(cow: Cow, gait: Gait, free: [Heading], senses: Senses, edit rng: Rng) -> Heading? {
  claim if result is some(heading) { free.has(heading) }

  wanted = try if senses.detour is some(detour) {
    catch_up(cow, gait, free, if detour.reaches(cow.at) { detour } else { senses.to_cave })
  } else {
    flee(cow, gait, free, senses)
  }

  if gait == :backward and rng.below(stumble_odds) == 0 {
    aside = free.filter(heading => heading == right_of(wanted) or right_of(heading) == wanted)
    return rng.choice(aside) else wanted
  }

  wanted
}

// A cow that's called isn't afraid. It takes the shortest way to the cave, which goes around Hermes
// unless he has left no room.
fn catch_up(cow: Cow, gait: Gait, free: [Heading], way: Distances) -> Heading? {
  onward = free.filter(heading => way.at(cow.at.step(heading)) < way.at(cow.at))
  onward.first_where(heading => heading != opposite(cow.course(gait))) else onward.first()
}

// A cow leaves the way to the cave only when Hermes is at its heels, so one that he has overtaken
// waits to be fetched or called.
fn flee(cow: Cow, gait: Gait, free: [Heading], senses: Senses) -> Heading? {
  is_pressed = senses.to_hermes.at(cow.at) <= at_heels
  free
    .filter(heading => is_pressed or senses.is_homeward(cow.at, heading))
    .filter(heading => appeal(cow, gait, heading, senses) > habit)
    .max_by(heading => appeal(cow, gait, heading, senses))
}

fn appeal(cow: Cow, gait: Gait, heading: Heading, senses: Senses) -> Int {
  var total = away_from(senses.hermes, cow.at, heading)
  if senses.is_homeward(cow.at, heading) { total += thirst }
  if heading == cow.course(gait) { total += habit }
  total
}

// This is `fear` for a step straight away from Hermes, and its negative for one straight at him.
fn away_from(hermes: Cell, at: Cell, heading: Heading) -> Int {
  fear * ((at.x - hermes.x) * heading.dx + (at.y - hermes.y) * heading.dy) / at.distance_to(hermes)
}
