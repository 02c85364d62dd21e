// Polly's words about the night that she tells. Whatever they say of a walk is worked out from that
// walk, down to the choice of sentence. Stars mark the words that are written in color.
import ./night { Age, Face, Metal, Time, dawn }
import ./parting { Parting }
import ./tally { Gap, Walk }

pub const opening: List<Text> = [
  "My *Uncle Ivo* and my *Uncle Otto* have never agreed on the way home from a wedding, so they leave it to chance. They say goodnight at the door, and each tosses a coin for every step.",
  "But they were well brought up. Whenever they bump into each other, they have to say goodnight all over again.",
  "I’m Polly, and I keep the score.",
]

pub const how_to_read = "Scroll, and I’ll chalk it for you. ↓"

pub table title(age: Age) -> Str {
  :lane    => "The lane"
  :streets => "The streets"
  :stars   => "The stars"
}

pub table time_of_life(age: Age) -> Str {
  :lane    => "Youth"
  :streets => "Middle age"
  :stars   => "At last"
}

pub fn setting(age: Age) -> List<Text> {
  match age {
    :lane => [
      "When they’re young, the village is a single lane, and they have one *copper* each. Heads is a step north, and tails is a step south. It’s {dawn} steps till dawn.",
      "I move the chalk a little to the right each time, so that you can see the whole night at once. Notice that Ivo has left with an umbrella.",
    ]
    :streets => [
      "By the time of my own wedding, the village has grown into a grid of streets, all laid on the slant. My uncles have done well too, and each has a piece of *silver* to go with his *copper*.",
      "The copper says north or south, the silver says east or west, and between them they pick one of the four ways from each corner. To meet, they need the same corner at the same step.",
      "Ivo still has the umbrella. It has an O on the handle, which he says is a nought.",
    ]
    :stars => [
      "The last wedding is one that I haven’t been asked to yet. It’s held a long way above the village, where there is also up and down, and each of them is handed a *gold* coin at the door.",
      "Ivo has made up his mind to give the umbrella back. He’ll do it the next time they bump into each other.",
    ]
  }
}

pub fn goodnights(count: Int) -> Text {
  if count == 1 { "1 goodnight" } else { "{count.with_commas()} goodnights" }
}

pub fn steps(count: Int) -> Text { count.with_noun("step", "steps") }

// The running commentary on a walk.
pub fn so_far(walk: Walk, time: Time) -> Text {
  if time == 0 { return "They’re at the door, with their hats in the air." }
  latest = walk.last_met(time) else return "They haven’t met since the door, {steps(time)} ago."
  score = "That makes *{goodnights(walk.said_by(time))}* since the door."
  if latest == time { "Bump! {score}" } else { "They last met {steps(time - latest)} ago. {score}" }
}

pub const crossings = "My slate is flat, and the sky isn’t. Paths that cross here are one behind the other, or were walked at different times."

pub fn at_dawn(walk: Walk) -> List<Text> {
  count = walk.goodnights.size
  if count == 0 { return never_met(walk) }
  gap = walk.longest_gap()
  length = span(gap)
  [
    "By dawn they’ve said *{goodnights(count)}*, not counting the one at the door.",
    if gap.length() <= dawn / 4 {
      "They can hardly get rid of each other. The longest peace that they get is {length}."
    } else {
      "The longest gap is {length}. That’s time enough to think of a very good answer, and to wish there were someone to say it to."
    },
  ]
}

pub fn span(gap: Gap) -> Text {
  "*{steps(gap.length())}*, from {moment(gap.from)} to {moment(gap.to)}"
}

pub fn moment(time: Time) -> Text {
  if time == 0 { "the door" } else if time == dawn { "dawn" } else { "step {time}" }
}

fn never_met(walk: Walk) -> List<Text> {
  apart = walk.night.distances()[dawn].with_noun("coin", "coins")
  [
    "Dawn comes, and they haven’t met. *Not once.* The goodnight at the door was the last one, and neither of them was paying attention.",
    "I measure the way between them in coins: how many would have had to land the other way up, to put them in the same place. They end the night *{apart} apart*.",
  ]
}

// Her last words, on where the numbers came from.
pub fn provenance(seed: Int, parting: Parting) -> Text {
  source = if parting.is_spare {
    "Every coin here was tossed from the seed {seed}, except in the night that I told among the stars. None that I tossed for it could be mended, so I laid that one out by hand. Every number was counted from the coins."
  } else {
    "Every coin here was tossed from the seed {seed}, and every number was counted from those coins."
  }

  "{source} I chose the three nights worth telling, but not the thousands behind them. Another seed is another life, with another coin to find."
}

pub fn initial(face: Face) -> Text {
  if face == :heads { "H" } else { "T" }
}

pub table direction(metal: Metal, face: Face) -> Str {
  :copper | :heads => "north"
  :copper | :tails => "south"
  :silver | :heads => "east"
  :silver | :tails => "west"
  :gold   | :heads => "up"
  :gold   | :tails => "down"
}
