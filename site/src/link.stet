// What's on the tray, and how that's spelled in an address.
import ./night { Coin, Metal, Step, Uncle }
import ./parting { can_be_mended, is_mendable }
import ./story { Story, crowd_size }

// `other` is the index of one of the thousand nights among the stars, or none for Polly's own.
pub data Link { other: Int? = none, turned: Coin? = none }

// The address's `night`. Readers count the nights from 1.
pub fn Link.night_part(self) -> Text? {
  claim (result is none) == (@other is none)

  index = try @other
  "{index + 1}"
}

// The address's `coin`.
pub fn Link.coin_part(self) -> Text? {
  claim (result is none) == (@turned is none)

  coin = try @turned
  "{coin.step}-{coin.uncle.name}-{coin.metal.name}"
}

pub fn Link.address(self, seed: Int) -> Href {
  match (@night_part(), @coin_part()) {
    (some(number), some(coin)) => "?seed={seed}&night={number}&coin={coin}"
    (some(number), none) => "?seed={seed}&night={number}"
    (none, some(coin)) => "?seed={seed}&coin={coin}"
    (none, none) => "?seed={seed}"
  }
}

// The nights that a reader can put on the tray.
spec fn is_offered(story: Story, other: Int?) -> Bool {
  match other {
    some(index) => 0 <= index < 1000 and can_be_mended(story.stars.crowd[index].night)
    none => true
  }
}

// Gives none if Polly can't follow either part.
pub fn follow(story: Story, night_part: Text?, coin_part: Text?) -> Link? {
  claim never panics

  // No address puts a night on the tray that is past mending.
  claim if result is some(link) { is_offered(story, link.other) }

  // She never follows just half of an address.
  claim if result is some(link) {
    (link.other is none) == (night_part is none) and (link.turned is none) == (coin_part is none)
  }

  var link = Link {}
  if night_part is some(text) { link.other = try read_night(story, text) }
  if coin_part is some(text) { link.turned = try read_coin(text) }
  link
}

fn read_night(story: Story, text: Str) -> Int? {
  number = try text.to_int()
  if not 1 <= number <= crowd_size { return none }
  if is_mendable(story.stars.crowd[number - 1]) { number - 1 } else { none }
}

fn read_coin(text: Str) -> Coin? {
  (step, some(rest)) = text.cut('-') else return none
  (uncle, some(metal)) = rest.cut('-') else return none
  Coin {
    step: try Step.of(try step.to_int()),
    uncle: try Uncle.from_name(uncle),
    metal: try Metal.from_name(metal),
  }
}

// Whatever is on the tray, a friend who follows its address gets the same night and the same coin.
pub proof fn a_friend_gets_the_same(story: Story, link: Link) {
  require is_offered(story, link.other)

  claim follow(story, link.night_part(), link.coin_part()) == some(link)
}
