import ./drover { Plan }
import ./grid { Cell, Heading, right_of }
import ./land { Land }
import ./night { Action }
import ./trail

test "every map fits the screen, and all of it can be reached" {
  night = each(Chapter.all).begin(0)
  for cell, _ in night.land.floor {
    expect 0 < cell.x < land.width - 1 and 0 < cell.y < land.height - 1
    expect night.to_cave.at(cell) >= 0
  }
}

test "the herd begins by facing the way out of the pasture" {
  facings = Chapter.all.map(chapter => chapter.begin(0).herd.cows[0].facing)
  expect facings == [:east, :east, :east, :north, :west]
}

// Apollo's walking relies on this.
test "every map is made of clearings that are joined only by passes with a straight lane" {
  ground = each(Chapter.all).begin(0).land
  for cell, _ in ground.floor {
    center = trail.clearing_of(cell)
    expect cell == center or Heading.all.any(heading => leads_toward(ground, cell, heading, center))
    for heading in Heading.all {
      next = cell.step(heading)
      if ground.is_open(next) and trail.clearing_of(next) != center {
        expect ground.is_clear_between(center, center.step(heading, trail.spacing))
      }
    }
  }
}

fn leads_toward(ground: Land, cell: Cell, heading: Heading, goal: Cell) -> Bool {
  next = cell.step(heading)
  ground.is_open(next) and next.distance_to(goal) < cell.distance_to(goal)
}

test "no cow can leave a fork without treading where Apollo reads" {
  ground = each(Chapter.all).begin(0).land
  for fork in trail.forks(ground) {
    for heading in trail.passes(ground, fork) {
      for side in [-2, 2] {
        expect not [2, 3].all(
          far => ground.is_open(fork.step(heading, far).step(right_of(heading), side))
        )
      }
    }
  }
}

// The forks at which the simple player does well to turn the herd.
fn good_plan(chapter: Chapter) -> Plan {
  forks: List<(Int, Int)> = match chapter {
    :pieria => [(12, 7)]
    :onchestus => [(12, 2), (22, 2), (37, 7)]
    :kithairon => [(7, 12), (27, 2)]
    :alpheios => [(7, 12), (27, 12)]
    :pylos => [(27, 2), (32, 12)]
  }

  :at_forks(forks.map(((x, y)) => Cell { x, y }))
}

// How many cows are hidden on each of several nights.
fn scores(chapter: Chapter, plan: Plan) -> List<Int> {
  List.filled_by(
    6,
    seed => Int(drover.play_out(chapter.begin(u64(seed)), plan).herd.count(:hidden)),
  )
}

test "every night can be won by turning at the right forks, but not by one gait alone" {
  chapter = each(Chapter.all)
  herd = chapter.begin(0).herd.cows.size
  (cunning, trotting, backing) =
    (scores(chapter, good_plan(chapter)), scores(chapter, :nowhere), scores(chapter, :everywhere))
  expect cunning.count(hidden => hidden == herd) >= 3
  expect (trotting + backing).all(hidden => hidden < herd - 1)
  expect cunning.sum() > max(trotting.sum(), backing.sum())
}

// A stretch of a night: one key held down, or some good herding.
type Beats = Int where 1 <= it <= 25
type Spell = hold(Action, Beats) | drive(Beats)

test "the rules hold however a night is played" (chapter: Chapter, seed: u64, spells: List<Spell>) {
  set_time_limit(120s)
  var night = chapter.begin(seed)
  for spell in spells {
    match spell {
      :hold(action, beats) => for _ in 0..beats { play_checked(edit night, action) }
      :drive(beats) => for _ in 0..beats {
        if not night.is_over() {
          play_checked(edit night, drover.next_action(night, good_plan(chapter)))
        }
      }
    }
  }

  for _ in night.beat..200 { play_checked(edit night, :wait) }
  expect night.is_over()
}

test "the rules hold through each night that's played well" {
  chapter = each(Chapter.all)
  var night = chapter.begin(7)
  while not night.is_over() {
    play_checked(edit night, drover.next_action(night, good_plan(chapter)))
  }
}

// Plays one action, and checks what changed against the brief's own words.
fn play_checked(edit night: Night, action: Action) {
  if night.is_over() { return }
  var prints = copy night.land.prints
  (cows, hermes, walked) = (night.herd.cows, night.hermes, night.apollo.journey.size)
  night.play(action)

  for index, cow in night.herd.cows {
    from = cows[index].at
    expect night.land.is_open(cow.at) and cow.at.distance_to(from) <= 1
    expect (cow.fate == :hidden) == night.cave.has(cow.at)
    if cow.fate != cows[index].fate and cow.fate == :reclaimed {
      expect cow.at.distance_to(night.apollo.at) <= 1
    }

    if cow.at != from {
      expect cow.at == from.step(cow.facing, if night.herd.gait == :trot { 1 } else { -1 })
      if night.land.ground_at(from) != :rock { prints[from] = cow.facing }
    }
  }

  expect night.land.prints == prints
  standing = night.herd.loose().map(cow => cow.at) + [night.hermes]
  expect Set.of(standing).size == standing.size
  expect night.land.is_open(night.hermes) and night.hermes.distance_to(hermes) <= 1
  expect night.apollo.journey[walked..].all(cell => night.land.is_open(cell))
}
