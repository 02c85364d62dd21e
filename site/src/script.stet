// The order of the story, and how far a reader has got through it.
import ./night { Age, Time, dawn }
import ./piles { Measure }
import ./story { crowd_size }

// The three chapters are told in the same parts.
pub type Part = setting | walk | dawn | crowd | piles(Measure)

const parts: List<Part> = [
  :setting, :walk, :dawn, :crowd, :piles(:goodnights), :piles(:longest_gap),
]

// These are in the passages' ids, and so in addresses that readers may have kept.
table part_name(part: Part) -> Str {
  :setting             => "setting"
  :walk                => "walk"
  :dawn                => "dawn"
  :crowd               => "crowd"
  :piles(:goodnights)  => "piles"
  :piles(:longest_gap) => "gaps"
}

pub type Beat = cover | chapter(Age, Part) | ages | offer | coin | ending | colophon

pub const beats: List<Beat> = running_order()

fn running_order() -> List<Beat> {
  var order: List<Beat> = [:cover]
  for age in Age.all {
    for part in parts { order.push(:chapter(age, part)) }
  }

  order + [:ages, :offer, :coin, :ending, :colophon]
}

pub fn Beat.id(self) -> HtmlName {
  match self {
    :cover => "the-cover"
    :chapter(age, part) => "the-{age.name}-{part_name(part)}"
    :ages => "the-ages"
    :offer => "the-offer"
    :coin => "the-coin"
    :ending => "the-ending"
    :colophon => "the-colophon"
  }
}

fn Beat.number(self) -> Int { beats.find(self) else panic("this beat isn't in the script") }

// `progress` is the share of the beat that has been scrolled past.
pub data Bookmark { beat: Beat = :cover, progress: F64 = 0.0 }

// A beat's drawing rests at each end, while the words arrive and leave.
const first_rest = 0.1
const drawing_share = 0.75

// How far a beat's drawing has got.
pub fn Bookmark.share_of(self, beat: Beat) -> F64 {
  if @beat.number() < beat.number() { return 0.0 }
  if @beat.number() > beat.number() { return 1.0 }
  ((@progress - first_rest) / drawing_share).clamp(0.0, 1.0)
}

// How many steps of an age's night have been chalked.
pub fn Bookmark.time(self, age: Age) -> Time {
  (@share_of(:chapter(age, :walk)) * F64(dawn)).round().to_int_clamped(0, dawn)
}

// Where a reader has to be, for just this many steps to have been chalked.
pub fn Bookmark.at(age: Age, time: Time) -> Bookmark {
  Bookmark {
    beat: :chapter(age, :walk),
    progress: first_rest + drawing_share * F64(time) / F64(dawn),
  }
}

// The view draws back to make room, before any other night is chalked.
const zoom_share = 0.1

pub fn Bookmark.zoom(self, age: Age) -> F64 {
  min(@share_of(:chapter(age, :crowd)) / zoom_share, 1.0)
}

// How many other nights have been chalked. They come one by one at first, and then in a rush.
pub fn Bookmark.nights(self, age: Age) -> Size {
  share = max(@share_of(:chapter(age, :crowd)) - zoom_share, 0.0) / (1.0 - zoom_share)
  (share * share * F64(crowd_size)).round().to_int_clamped(0, crowd_size)
}

// The dots set off as soon as their second passage is reached, so that its words are never beside
// the first piles. They land before those words are centered.
const sweep_share = 0.28

// How far the dots have moved to their second piles.
pub fn Bookmark.swept(self, age: Age) -> F64 {
  gaps = Beat.chapter(age, :piles(:longest_gap))
  if @beat == gaps { min(@progress / sweep_share, 1.0) } else { @share_of(gaps) }
}

// Where a reader can be, for a chart of piles to be at rest.
pub fn Bookmark.at_piles(age: Age, measure: Measure) -> Bookmark {
  Bookmark { beat: :chapter(age, :piles(measure)), progress: 0.5 }
}

// What an age's nights are piled by on the slate, once all of their dots are there and at rest.
pub fn Bookmark.piled_by(self, age: Age) -> Measure? {
  :chapter(being_read, :piles(_)) = @beat else return none
  if being_read != age { return none }
  if @swept(age) == 0.0 { :goodnights } else if @swept(age) == 1.0 { :longest_gap } else { none }
}

test "earlier walks are finished, and later ones haven't begun" {
  bookmark = Bookmark { beat: :chapter(:streets, :walk), progress: 0.4 }
  expect Age.all.map(age => bookmark.time(age)) == [100, 40, 0]
  expect Age.all.map(age => Int(bookmark.nights(age))) == [1000, 0, 0]
}

test "every step of a walk has a bookmark that shows it" {
  (age, time) = (Age.all[each(0..3)], each(0..=dawn))
  expect Bookmark.at(age, time).time(age) == time
}
