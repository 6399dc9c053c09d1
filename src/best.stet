// The most cattle that the player has hidden on each night that they have finished.
import ./campaign { Number, Stage }

pub type Best { pub readonly counts: Map<Number, Size> = Map() }

// Whether every night that had a count still has one, and it's no lower.
pub spec fn never_falls(before: Best, after: Best) -> Bool {
  every number: Number {
    if before.counts.get(number) is some(was) {
      after.counts.get(number) is some(now) and now >= was
    }
  }
}

pub fn Best.new() -> Best { Best {} }

pub fn Best.raise(edit self, number: Number, hidden: Size) {
  claim never_falls(old self, self)
  claim @counts.get(number) is some(now)
    and now >= hidden
    and (now == hidden or (old @counts).get(number) == some(now))
  claim every other: Number {
    other == number or @counts.get(other) == (old @counts).get(other)
  }

  @counts[number] = max(@counts.get(number) else 0, hidden)
}

pub fn Best.merge(edit self, other: Best) {
  // **Merging loses no count, and makes none up.**
  claim never_falls(old self, self) and never_falls(other, self)
  claim every number: Number {
    @counts.get(number) == (old @counts).get(number)
      or @counts.get(number) == other.counts.get(number)
  }

  for number, hidden in other.counts { @raise(number, hidden) }
}

// Any count beats having none, even 0.
pub fn Best.is_beaten_by(self, number: Number, hidden: Size) -> Bool {
  if @counts.get(number) is some(count) { hidden > count } else { true }
}

pub fn Best.is_won(self, number: Number) -> Bool {
  @counts.get(number) == Stage.of(number).herd_size()
}

pub fn Best.won_count(self) -> Size { @counts.count((number, _) => @is_won(number)) }

// The lowest night that isn't won yet, or the first if they all are.
pub fn Best.next_night(self) -> Number {
  for number in 1..=campaign.last {
    if not @is_won(number) { return number }
  }

  1
}
