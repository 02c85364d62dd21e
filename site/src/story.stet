// Everything that one seed tosses: a night to tell for each age, and a thousand others behind it.
import random
import ./night { Age, Coin, Face, Night, coin_count, dawn }
import ./parting { Parting, choose }
import ./tally { Walk }

pub const crowd_size = 1000

// The night to tell is picked from a pool of its own, so that picking can't bias the crowd.
const pool_size = 200

// Only about one night in a hundred makes a good puzzle.
const puzzle_pool_size = 1500

pub data Chapter { told: Walk, crowd: List<Walk> }

pub fn Chapter.age(self) -> Age { @told.night.age }

spec fn is_set_in(chapter: Chapter, age: Age) -> Bool {
  chapter.told.night.age == age
    and chapter.crowd.size == 1000
    and every walk in chapter.crowd { walk.night.age == age }
}

pub type Story {
  pub readonly lane: Chapter,
  pub readonly streets: Chapter,
  pub readonly stars: Chapter,
  pub readonly parting: Parting,
}
  // Each chapter has a night to tell and a thousand others, all of its own age.
  claim is_set_in(@lane, :lane) and is_set_in(@streets, :streets) and is_set_in(@stars, :stars)
  // Whatever the seed, the uncles miss each other among the stars, and one coin would mend that.
  claim @stars.told.night == @parting.night
  claim @stars.told.goodnights.is_empty()
  claim not @stars.told.night.turned(@parting.lucky_coin).goodnights().is_empty()

pub fn Story.new(seed: Int) -> Story {
  // Every seed has a story.
  claim never panics
  claim terminates

  var rng = random.new(seed)
  lane = pick(toss_walks(edit rng, :lane, pool_size), is_inseparable)
  streets = pick(toss_walks(edit rng, :streets, pool_size), has_long_gap)
  parting = choose(toss_nights(edit rng, :stars, puzzle_pool_size))
  Story {
    lane: Chapter { told: lane, crowd: toss_walks(edit rng, :lane, crowd_size) },
    streets: Chapter { told: streets, crowd: toss_walks(edit rng, :streets, crowd_size) },
    stars: Chapter { told: Walk(parting.night), crowd: toss_walks(edit rng, :stars, crowd_size) },
    parting,
  }
}

pub fn Story.chapter(self, age: Age) -> read Chapter {
  claim is_set_in(result, age)

  match age {
    :lane => @lane
    :streets => @streets
    :stars => @stars
  }
}

fn toss_night(edit rng: random.Rng, age: Age) -> Night {
  bits = rng.bytes(coin_count / 8)
  faces = List.filled_by(coin_count, i => {
    if ((bits[i / 8] >> (i % 8)) & 1) == 1 { Face.heads } else { Face.tails }
  })

  Night { age, faces }
}

fn toss_nights(edit rng: random.Rng, age: Age, count: Size) -> List<Night> {
  List.filled_by(count, _ => toss_night(edit rng, age))
}

fn toss_walks(edit rng: random.Rng, age: Age, count: Size) -> List<Walk> {
  claim result.size == count and every walk in result { walk.night.age == age }

  List.filled_by(count, _ => Walk(toss_night(edit rng, age)))
}

// If no night suits, the busiest of those that are true to their age will do.
fn pick(pool: [Walk], suits: fn(Walk) -> Bool) -> Walk {
  claim pool.has(result)

  // If any night allows it, they're never long apart in youth, and the gaps are long in middle age.
  claim if pool.any(is_true_to_its_age) { is_true_to_its_age(result) }

  busiest = pool.max_by(walk => (is_true_to_its_age(walk), walk.goodnights.size))
    else panic("the pool is never empty")
  pool.first_where(suits) else busiest
}

fn is_true_to_its_age(walk: Walk) -> Bool {
  length = walk.longest_gap().length()
  if walk.night.age == :lane { length <= 25 } else { length >= 45 }
}

fn is_inseparable(walk: Walk) -> Bool {
  is_true_to_its_age(walk) and 12 <= walk.goodnights.size <= 18
}

fn has_long_gap(walk: Walk) -> Bool {
  gap = walk.longest_gap()
  is_true_to_its_age(walk) and 2 <= walk.goodnights.size <= 4 and 0 < gap.from and gap.to < dawn
}
