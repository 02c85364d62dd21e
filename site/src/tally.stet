// Counting goodnights. The sentences about a night or a crowd get their numbers from here.
import ./night { Metal, Night, Step, Time, are_together, dawn, drift, times_met }

// A night that has been walked, so that its goodnights needn't be worked out again.
pub type Walk { pub readonly night: Night, pub readonly goodnights: List<Step> }
  claim @goodnights == @night.goodnights()

pub fn Walk.new(take night: Night) -> Walk {
  claim result.night == old night

  Walk { goodnights: night.goodnights(), night }
}

pub fn Walk.said_by(self, time: Time) -> Int {
  claim result == times_met(@night, time)

  @goodnights.count(step => step <= time)
}

pub fn Walk.last_met(self, time: Time) -> Step? {
  claim if result is some(step) { step <= time and are_together(@night, step) }
  claim every step in 1..=time { step <= (result else 0) or not are_together(@night, step) }

  @goodnights.last_where(step => step <= time)
}

spec fn is_same_place(night: Night, step: Step, other: Step) -> Bool {
  every metal: Metal {
    drift(night, :ivo, metal, step) == drift(night, :ivo, metal, other)
  }
}

// How many different places the goodnights were said in. Each is counted at its first.
pub fn Walk.places(self) -> Int {
  claim result == @goodnights.count(step => {
    every earlier in @goodnights { earlier >= step or not is_same_place(@night, earlier, step) }
  })

  path = @night.path(:ivo)
  @goodnights.count(
    step => @goodnights.all(earlier => earlier >= step or path[earlier] != path[step])
  )
}

// A stretch from the door or a goodnight, to the next goodnight or dawn.
pub data Gap { from: Time, to: Time }

pub fn Gap.length(self) -> Int {
  claim @from + result == @to

  @to - @from
}

spec fn is_gap(night: Night, gap: Gap) -> Bool {
  gap.from < gap.to
    and (gap.from == 0 or are_together(night, gap.from))
    and (gap.to == dawn or are_together(night, gap.to))
    and every step in gap.from + 1..gap.to { not are_together(night, step) }
}

spec fn outlasts(gap: Gap, other: Gap) -> Bool {
  (length, other_length) = (gap.to - gap.from, other.to - other.from)
  length > other_length or (length == other_length and gap.from <= other.from)
}

// If several are as long as each other, this is the earliest.
pub fn Walk.longest_gap(self) -> Gap {
  claim is_gap(@night, result)
  claim every other: Gap {
    if is_gap(@night, other) { outlasts(result, other) }
  }

  var longest = Gap { from: 0, to: 0 }
  var from: Time = 0
  ends = @goodnights + [dawn]
  prove every later in 0..ends.size {
    every earlier in 0..later { ends[earlier] <= ends[later] }
  }

  for at, to in ends {
    invariant from == (if at == 0 { 0 } else { ends[at - 1] }) and longest.from <= from
    invariant if at == 0 { longest == Gap { from: 0, to: 0 } } else { is_gap(@night, longest) }
    invariant every other: Gap {
      if is_gap(@night, other) and other.from < from { outlasts(longest, other) }
    }

    prove every step in from + 1..to { not @goodnights.has(step) }
    prove from == to or is_gap(@night, Gap { from, to })

    if to - from > longest.length() { longest = Gap { from, to } }
    from = to
  }

  longest
}

pub fn total(walks: [Walk]) -> Int {
  claim result == walks.sum(walk => times_met(walk.night, dawn))

  walks.sum(walk => walk.goodnights.size)
}

pub fn most(walks: [Walk]) -> Int {
  claim every walk in walks { times_met(walk.night, dawn) <= result }
  claim if walks.is_empty() {
    result == 0
  } else {
    any walk in walks { times_met(walk.night, dawn) == result }
  }

  walks.map(walk => walk.goodnights.size).max() else 0
}

// How many pairs haven't met again by this time.
pub fn unmet(walks: [Walk], time: Time) -> Int {
  claim result == walks.count(walk => times_met(walk.night, time) == 0)

  walks.count(walk => walk.said_by(time) == 0)
}

// The mean of the nights' longest gaps, to the nearest step.
pub fn average_gap(walks: [Walk]) -> Int {
  require not walks.is_empty()
  claim is_nearest(result, walks.sum(walk => walk.longest_gap().length()), walks.size)

  rounded(walks.sum(walk => walk.longest_gap().length()), walks.size)
}

// To the nearest step. It's none if there were no goodnights.
pub fn steps_per_goodnight(walks: [Walk]) -> Int? {
  spec meetings = walks.sum(walk => times_met(walk.night, dawn))
  claim (result is none) == (meetings == 0)
  claim if result is some(steps) { is_nearest(steps, walks.size * dawn, meetings) }

  said = total(walks)
  if said == 0 { none } else { rounded(walks.size * dawn, said) }
}

// The quotient is within a half of the exact one. A tie goes up.
spec fn is_nearest(quotient: Int, dividend: Int, divisor: Int) -> Bool {
  -divisor < 2 * (quotient * divisor - dividend) <= divisor
}

fn rounded(dividend: Int, divisor: Int) -> Int {
  proved require dividend >= 0 and divisor > 0
  claim is_nearest(result, dividend, divisor)

  (dividend + divisor / 2) / divisor
}
