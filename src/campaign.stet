// All ninety-nine nights: the five chapters of the story, and then the wilds.
import ./band { WildNumber, band_of }
import ./drover { Plan }
import ./night { Hours, Night }
import ./sites
import ./story { Chapter }
import ./terrain

pub const last = 99
pub type Number = Int where 1 <= it <= last

const wilds_title = "The Wilds of Arcadia"

pub type Stage = chapter(Chapter) | wilds(WildNumber)

pub fn Stage.of(number: Number) -> Stage {
  claim result.number() == number

  if Chapter.all.get(number - 1) is some(chapter) { :chapter(chapter) } else { :wilds(number) }
}

pub fn Stage.number(self) -> Number {
  match self {
    :chapter(chapter) => Int(chapter) + 1
    :wilds(number) => number
  }
}

pub fn Stage.title(self) -> Str {
  if self is :chapter(chapter) { chapter.title } else { wilds_title }
}

pub fn Stage.hint(self) -> Str {
  match self {
    :chapter(chapter) => chapter.hint
    :wilds(number) => band_of(number).hint
  }
}

pub fn Stage.herd_size(self) -> Size {
  match self {
    :chapter(chapter) => chapter.cows
    :wilds(number) => band_of(number).cows
  }
}

// The seed decides only how backing cows stumble.
pub fn Stage.begin(self, seed: u64) -> Night {
  match self {
    :chapter(chapter) => chapter.begin(seed)
    :wilds(number) => {
      (site, band) = (sites.site(number), band_of(number))
      map = terrain.make(site.seed, band.cows, band.has_loop)
      Night.new(map, Hours { pursuit: site.pursuit }, seed)
    }
  }
}

// The forks at which the drover does well to turn the herd.
pub fn Stage.good_plan(self) -> Plan {
  match self {
    :chapter(chapter) => :at_forks(story.good_forks(chapter))
    :wilds(number) => :at_forks(sites.site(number).good_forks)
  }
}

// The first seed on which the drover hides the whole herd. It wins most tries, so this is quick.
pub fn Stage.winning_seed(self) -> u64 {
  var seed: u64 = 0
  loop {
    night = drover.play_out(@begin(seed), @good_plan())
    if night.herd.count(:hidden) == night.herd.cows.size { return seed }
    seed += 1
  }
}
