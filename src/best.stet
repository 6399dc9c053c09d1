// The most cattle that the player has hidden on each night that they have finished.
import ./campaign { Number, Stage }

pub type Best { pub readonly counts: Map<Number, Size> = Map() }

pub fn Best.new() -> Best { Best {} }

pub fn Best.raise(edit self, number: Number, hidden: Size) {
  @counts[number] = max(@counts.get(number) else 0, hidden)
}

pub fn Best.merge(edit self, other: Best) {
  for number, hidden in other.counts { @raise(number, hidden) }
}

pub fn Best.is_won(self, number: Number) -> Bool {
  @counts.get(number) == Stage.of(number).herd_size()
}

pub fn Best.won_count(self) -> Size { @counts.count((number, _) => @is_won(number)) }

// The lowest night that isn't won yet, or the first if they all are.
pub fn Best.next_night(self) -> Number {
  for number in 1..=campaign.last {
    if not @is_won(number) { return number }
  }

  1
}
