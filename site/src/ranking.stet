// The order in which a reader goes through a pile. A night is known by its index in its crowd.
import ./night { dawn, times_met }
import ./piles { Measure, pile_count, pile_for }
import ./tally { Walk }

fn score(measure: Measure, walk: Walk) -> Int {
  claim if measure == :goodnights { result == times_met(walk.night, dawn) }
  claim if measure == :longest_gap { result == walk.longest_gap().to - walk.longest_gap().from }

  match measure {
    :goodnights => walk.goodnights.size
    :longest_gap => walk.longest_gap().length()
  }
}

// How many nights have more goodnights than this one, or a longer gap.
pub fn outdoing(measure: Measure, walks: [Walk], own: Walk) -> Int {
  claim result == walks.count(walk => score(measure, walk) > score(measure, own))

  to_beat = score(measure, own)
  walks.count(walk => score(measure, walk) > to_beat)
}

spec fn comes_before(measure: Measure, walks: [Walk], one: Int, other: Int) -> Bool {
  0 <= one < walks.size
    and 0 <= other < walks.size
    and (score(measure, walks[one]) > score(measure, walks[other])
      or (score(measure, walks[one]) == score(measure, walks[other]) and one < other))
}

pub fn nights_on(measure: Measure, walks: [Walk], pile: Int) -> List<Int> {
  claim every index in result { 0 <= index < walks.size }
  claim every index, walk in walks { result.has(index) == (pile_for(measure, walk) == pile) }
  claim result.all_distinct(index => index)
  claim every i in 1..result.size { comes_before(measure, walks, result[i - 1], result[i]) }

  var nights = List<Int>()
  for index, walk in walks {
    if pile_for(measure, walk) == pile { nights.push(index) }
  }

  nights.sort_by(index => (-score(measure, walks[index]), index))
  nights
}

// Where a night stands in its pile, counting from 1, and the nights on either side of it.
pub data Rank { pile: Int, place: Int, out_of: Int, previous: Int?, next: Int? }

pub fn rank(measure: Measure, walks: [Walk], index: Int) -> Rank {
  require 0 <= index < walks.size

  spec order = nights_on(measure, walks, result.pile)
  claim result.pile == pile_for(measure, walks[index])
  claim 1 <= result.place <= result.out_of and result.out_of == order.size
  claim order[result.place - 1] == index
  claim result.previous == order.get(result.place - 2) and result.next == order.get(result.place)

  pile = pile_for(measure, walks[index])
  nights = nights_on(measure, walks, pile)
  at = nights.find(index) else panic("a night is on its own pile")
  Rank {
    pile,
    place: at + 1,
    out_of: nights.size,
    previous: nights.get(at - 1),
    next: nights.get(at + 1),
  }
}

// No night is out of the reader's reach, or on two piles of one chart.
pub proof fn each_night_is_on_one_pile(measure: Measure, walks: [Walk], index: Int, other: Int) {
  require 0 <= index < walks.size

  spec pile = pile_for(measure, walks[index])
  claim 0 <= pile < pile_count(measure, walks[index].night.age)
  claim nights_on(measure, walks, other).has(index) == (other == pile)
}

// From any night of a pile, the buttons lead to its neighbors, so they skip none and repeat none.
pub proof fn buttons_follow_the_pile(measure: Measure, walks: [Walk], pile: Int, at: Int) {
  spec order = nights_on(measure, walks, pile)

  require 0 <= at < order.size

  spec here = rank(measure, walks, order[at])
  claim here.pile == pile and here.place == at + 1
  claim here.previous == order.get(at - 1) and here.next == order.get(at + 1)
}
