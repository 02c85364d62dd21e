// Counting goodnights. Each chart, and each sentence about one, gets its numbers from here.
import ./night { Night, Step, Time, dawn }

// A night that has been walked, so that its goodnights needn't be worked out again.
pub type Walk { pub readonly night: Night, pub readonly goodnights: List<Step> }
  claim @goodnights == @night.goodnights()

pub fn Walk.new(take night: Night) -> Walk { Walk { goodnights: night.goodnights(), night } }

pub fn Walk.said_by(self, time: Time) -> Int { @goodnights.count(step => step <= time) }

pub fn Walk.last_met(self, time: Time) -> Step? { @goodnights.last_where(step => step <= time) }

// A stretch from the door or a goodnight, to the next goodnight or dawn.
pub data Gap { from: Time, to: Time }

pub fn Gap.length(self) -> Int { @to - @from }

// If several are as long as each other, this is the earliest.
pub fn Walk.longest_gap(self) -> Gap {
  var longest = Gap { from: 0, to: 0 }
  var from: Time = 0
  for to in @goodnights + [dawn] {
    if to - from > longest.length() { longest = Gap { from, to } }
    from = to
  }

  longest
}

pub fn total(walks: [Walk]) -> Int { walks.sum(walk => walk.goodnights.size) }

pub fn most(walks: [Walk]) -> Int { walks.map(walk => walk.goodnights.size).max() else 0 }

// How many pairs haven't met again by this time.
pub fn unmet(walks: [Walk], time: Time) -> Int { walks.count(walk => walk.said_by(time) == 0) }

// The mean of the nights' longest gaps, to the nearest step.
pub fn average_gap(walks: [Walk]) -> Int {
  require not walks.is_empty()

  rounded(walks.sum(walk => walk.longest_gap().length()), walks.size)
}

// To the nearest step. It's none if there were no goodnights.
pub fn steps_per_goodnight(walks: [Walk]) -> Int? {
  said = total(walks)
  if said == 0 { none } else { rounded(walks.size * dawn, said) }
}

fn rounded(dividend: Int, divisor: Int) -> Int { (dividend + divisor / 2) / divisor }

// `levels` says how many things lie under each thing, and `sizes` how many each pile has.
pub data Piles { levels: List<Int>, sizes: List<Int> }

// Drops things, one after another, on the piles that `choices` names.
pub fn pile_up(choices: [Int], pile_count: Size) -> Piles {
  claim result.sizes.size == pile_count and result.levels.size == choices.size
  claim every pile in 0..pile_count { result.sizes[pile] == choices.count(it => it == pile) }
  claim result.sizes.sum() == choices.size

  // No night's dot is hidden under another's.
  claim every later in 0..choices.size {
    every earlier in 0..later {
      choices[earlier] != choices[later] or result.levels[earlier] < result.levels[later]
    }
  }

  var levels = List<Int>(), sizes = List.filled(pile_count, 0)
  for at, pile in choices {
    invariant every earlier in 0..at { levels[earlier] < sizes[choices[earlier]] }

    levels.push(sizes[pile])
    sizes[pile] += 1
  }

  Piles { levels, sizes }
}
