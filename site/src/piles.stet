// Which pile each night is on. Each age has two charts of piles, one for each measure.
import ./night { Age, dawn, times_met }
import ./tally { Walk }

pub type Measure = goodnights | longest_gap

// The last pile of goodnights takes every night that has that many or more.
pub table pile_count(measure: Measure, age: Age) -> Size {
  :goodnights  | :lane    => 31
  :goodnights  | :streets => 9
  :goodnights  | :stars   => 4
  :longest_gap | _        => 10
}

pub fn pile_for(measure: Measure, walk: Walk) -> Int {
  claim belongs_on(result, pile_count(measure, walk.night.age) - 1, measure, walk)

  match measure {
    :goodnights => min(walk.goodnights.size, pile_count(measure, walk.night.age) - 1)
    :longest_gap => (walk.longest_gap().length() - 1) / 10
  }
}

pub fn label(measure: Measure, age: Age, pile: Int) -> Text {
  match measure {
    :goodnights => if pile == pile_count(measure, age) - 1 { "{pile}+" } else { "{pile}" }
    :longest_gap => "{pile * 10 + 1}-{pile * 10 + 10}"
  }
}

// What the labels say of the nights on a pile.
pub spec fn belongs_on(pile: Int, last: Int, measure: Measure, walk: Walk) -> Bool {
  met = times_met(walk.night, dawn)
  0 <= pile <= last and match measure {
    :goodnights => if pile == last { met >= pile } else { met == pile }
    :longest_gap => pile * 10 + 1 <= walk.longest_gap().length() <= pile * 10 + 10
  }
}

pub fn pile_sizes(measure: Measure, age: Age, walks: [Walk]) -> List<Int> {
  claim result.size == pile_count(measure, age)
  claim every pile, size in result { size == walks.count(walk => pile_for(measure, walk) == pile) }

  pile_up(walks.map(walk => pile_for(measure, walk)), pile_count(measure, age)).sizes
}

// `levels` says how many things lie under each thing, and `sizes` how many each pile has.
pub data Piles { levels: List<Int>, sizes: List<Int> }

// Drops things, one after another, on the piles that `choices` names.
pub fn pile_up(choices: [Int], pile_count: Size) -> Piles {
  claim result.sizes.size == pile_count and result.levels.size == choices.size
  claim every pile in 0..pile_count { result.sizes[pile] == choices.count(it => it == pile) }
  claim result.sizes.sum() == choices.size

  // A pile has no holes, so it's no taller than its count.
  claim every at, pile in choices { 0 <= result.levels[at] < result.sizes[pile] }

  // No night's dot is hidden under another's.
  claim every later in 0..choices.size {
    every earlier in 0..later {
      choices[earlier] != choices[later] or result.levels[earlier] < result.levels[later]
    }
  }

  var levels = List<Int>(), sizes = List.filled(pile_count, 0)
  for pile in choices {
    levels.push(sizes[pile])
    sizes[pile] += 1
  }

  Piles { levels, sizes }
}

expect pile_up([2, 0, 2, 2], 4) == Piles { levels: [0, 0, 1, 2], sizes: [1, 0, 3, 0] }
