// What's on the tray, and how that's spelled in an address.
import ./night { Coin, Metal, Step, Uncle }
import ./parting { can_be_mended, is_mendable }
import ./story { Story, crowd_size }

// This one was chosen by eye, for three nights that are easy to follow on the slate.
const first_seed = 1864

// There's a story to tell, whatever the address has for `seed`.
pub fn seed_to_tell(seed_part: Text?) -> Int {
  claim if seed_part is none { result == 1864 }

  seed_part?.to_int() else first_seed
}

// `crowd_index` says which of the thousand nights among the stars it is. It's none for Polly's own.
pub data Link { crowd_index: Int? = none, turned: Coin? = none }

// The address's `night`. Readers count the nights from 1.
pub fn Link.night_part(self) -> Text? {
  claim (result is none) == (@crowd_index is none)

  index = try @crowd_index
  "{index + 1}"
}

// The address's `coin`.
pub fn Link.coin_part(self) -> Text? {
  claim (result is none) == (@turned is none)

  coin = try @turned
  "{coin.step}-{coin.uncle.name}-{coin.metal.name}"
}

pub fn Link.address(self, seed: Int) -> Href {
  match (@night_part(), @coin_part()) {
    (some(number), some(coin)) => "?seed={seed}&night={number}&coin={coin}"
    (some(number), none) => "?seed={seed}&night={number}"
    (none, some(coin)) => "?seed={seed}&coin={coin}"
    (none, none) => "?seed={seed}"
  }
}

// The nights that a reader can put on the tray.
spec fn is_offered(story: Story, crowd_index: Int?) -> Bool {
  match crowd_index {
    some(index) => 0 <= index < 1000 and can_be_mended(story.stars.crowd[index].night)
    none => true
  }
}

// `story` is the one that's told for `seed_part`. Gives none if Polly can't follow some part.
pub fn follow(story: Story, seed_part: Text?, night_part: Text?, coin_part: Text?) -> Link? {
  claim never panics

  // No address puts a night on the tray that is past mending.
  claim if result is some(link) { is_offered(story, link.crowd_index) }

  // She never follows just half of an address.
  claim if result is some(link) {
    (link.crowd_index is none) == (night_part is none)
      and (link.turned is none) == (coin_part is none)
  }

  // No night or coin is shown in the story of a seed other than the one that it came with.
  claim if result is some(link) and link != Link {} and seed_part is some(sent) {
    sent.to_int() == some(seed_to_tell(seed_part))
  }

  // An address that names no puzzle is never complained of.
  claim if night_part is none and coin_part is none { result == some(Link {}) }

  if night_part is none and coin_part is none { return Link {} }
  if seed_part is some(text) and text.to_int() is none { return none }

  var link = Link {}
  if night_part is some(text) { link.crowd_index = try read_night(story, text) }
  if coin_part is some(text) { link.turned = try read_coin(text) }
  link
}

fn read_night(story: Story, text: Str) -> Int? {
  number = try text.to_int()
  if not 1 <= number <= crowd_size { return none }
  if is_mendable(story.stars.crowd[number - 1]) { number - 1 } else { none }
}

fn read_coin(text: Str) -> Coin? {
  (step, some(rest)) = text.cut('-') else return none
  (uncle, some(metal)) = rest.cut('-') else return none
  Coin {
    step: try Step.of(try step.to_int()),
    uncle: try Uncle.from_name(uncle),
    metal: try Metal.from_name(metal),
  }
}

// Whatever is on the tray, a friend who follows its address gets the same seed, night and coin.
pub proof fn a_friend_gets_the_same(story: Story, seed: Int, link: Link) {
  require is_offered(story, link.crowd_index)

  claim seed_to_tell("{seed}") == seed
  claim follow(story, "{seed}", link.night_part(), link.coin_part()) == some(link)
}
