// Nights that are written out, and a slow way to walk one that shares no code with the page's.
import random
import ./night { Age, Coin, Face, Metal, Night, Uncle }

// Each word is a step, such as "HTH/TTH", with Ivo's coins and then Otto's. The rest land heads.
pub fn written(age: Age, steps: Str) -> Night {
  var faces = List.filled(600, Face.heads)
  for step, word in steps.words().list() {
    for hand, letters in word.split('/').list() {
      for metal, letter in letters.bytes {
        if letter == 'T' { faces[step * 6 + hand * 3 + metal] = :tails }
      }
    }
  }

  Night { age, faces }
}

pub fn tossed(age: Age, seed: Int, count: Size) -> List<Night> {
  var rng = random.new(seed)
  List.filled_by(count, _ => Night { age, faces: List.filled_by(600, _ => Face.all[rng.below(2)]) })
}

pub fn heads(night: Night, uncle: Uncle, metal: Metal, time: Int) -> Int {
  var count = 0
  for step in 1..=time {
    if night.face(Coin { step, uncle, metal }) == :heads { count += 1 }
  }

  count
}

// The uncles are together when they've thrown as many heads as each other with every metal.
pub fn meetings(night: Night) -> List<Int> {
  metals = Metal.all[..Int(night.age) + 1]
  List.filled_by(100, i => i + 1).filter(time => {
    metals.all(metal => heads(night, :ivo, metal, time) == heads(night, :otto, metal, time))
  })
}

// Each head that one uncle has over the other takes one coin to put right.
pub fn coins_between(night: Night, time: Int) -> Int {
  Metal.all[..Int(night.age) + 1].sum(
    metal => (heads(night, :ivo, metal, time) - heads(night, :otto, metal, time)).abs()
  )
}

// How many coins apart they are at each time, from the door to dawn.
pub fn apart_all_night(night: Night) -> List<Int> {
  List.filled_by(101, time => coins_between(night, time))
}

// How many places they meet in. A place is Ivo's heads less his tails, for each metal.
pub fn meeting_places(night: Night) -> Int {
  metals = Metal.all[..Int(night.age) + 1]
  Set.of(
    meetings(night).map(time => metals.map(metal => 2 * heads(night, :ivo, metal, time) - time))
  ).size
}

pub fn every_coin() -> List<Coin> {
  List.filled_by(600, i => Coin {
    step: i % 100 + 1,
    uncle: Uncle.all[i / 300],
    metal: Metal.all[i / 100 % 3],
  })
}

pub fn longest_gap(meetings: [Int]) -> Int {
  var longest = 0, waited = 0
  for step in 1..=100 {
    waited += 1
    longest = max(longest, waited)
    if meetings.has(step) { waited = 0 }
  }

  longest
}

// The nights' numbers, from the highest score to the lowest, with ties in the order of chalking.
pub fn best_first(scores: [Int]) -> List<Int> {
  var numbers = List<Int>()
  for wanted in reverse 0..=100 {
    for i, score in scores {
      if score == wanted { numbers.push(i + 1) }
    }
  }

  numbers
}

// Where the earliest of the longest gaps begins and ends.
pub fn gap_ends(met: [Int]) -> (Int, Int) {
  length = longest_gap(met)
  from = ([0] + met).first_where(start => not met.any(step => start < step < start + length))
    else panic("some gap is the longest")
  (from, from + length)
}

// That gap, as Polly would give it.
pub fn gap_in_words(met: [Int]) -> Text {
  (from, to) = gap_ends(met)
  start = if from == 0 { "the door" } else { "step {from}" }
  end = if to == 100 { "dawn" } else { "step {to}" }
  "{(to - from).with_noun("step", "steps")}, from {start} to {end}"
}
