// Polly's words about the other nights. As in prose.stet, the walks choose the sentences.
import ./night { Age, dawn }
import ./parting { count_mendable }
import ./piles { Measure }
import ./prose { goodnights, steps }
import ./story { Story }
import ./tally { Walk }

pub table introduction(age: Age) -> Str {
  :lane    => "That’s the night I like to tell. But the coins might have fallen otherwise, so I toss a thousand other nights, take them as they come, and chalk them in behind. Each yellow speck is a goodnight."
  :streets => "Perhaps that was only luck. I toss another thousand nights to see."
  :stars   => "I don’t care for that ending. So I toss a thousand more nights, looking for a better one."
}

pub fn nights(count: Int) -> Text {
  if count == 1 { "1 night" } else { "{count.with_commas()} nights" }
}

pub fn so_far(walks: [Walk]) -> Text { "They’ve said *{goodnights(tally.total(walks))}* so far." }

pub fn beside_piles(story: Story, age: Age, measure: Measure) -> List<Text> {
  crowd = story.chapter(age).crowd
  match measure {
    :goodnights if age == :stars => goodnight_piles(crowd) + [within_reach(crowd)]
    :goodnights => goodnight_piles(crowd)
    :longest_gap => gap_piles(age, crowd, story.lane.crowd)
  }
}

fn goodnight_piles(walks: [Walk]) -> List<Text> {
  unmet = tally.unmet(walks, dawn)
  rate =
    tally.steps_per_goodnight(walks).map(count => ", or about one in every {steps(count)}") else ""
  [
    "I make a dot for each night, and pile them up. {nights(walks.size)} come to *{goodnights(tally.total(walks))}*{rate}. The most in any one night is *{tally.most(walks)}*.",
    "On *{nights(unmet)}*, the white pile, they reach dawn without meeting at all. {remark_on_white_pile(unmet * 100 / walks.size)}",
  ]
}

pub fn within_reach(walks: [Walk]) -> Text {
  "One coin, turned over, could reunite *{count_mendable(walks).with_commas()}* of the pairs on the white pile."
}

table remark_on_white_pile(percent_unmet: Int) -> Str {
  0..=14  => "It’s very hard to lose a brother here."
  15..=50 => "It has become quite possible to lose a brother."
  else    => "Most pairs never meet again. There’s simply too much room."
}

// `youth` has the nights in the lane, for a later age to be compared with.
fn gap_piles(age: Age, walks: [Walk], youth: [Walk]) -> List<Text> {
  (now, then) = (tally.average_gap(walks), tally.average_gap(youth))
  finding = "On average, a night’s longest gap is *{steps(now)}*."
  if age == :lane {
    return [
      "Then I sweep the same dots into new piles, by the longest that they ever go without meeting.",
      "{finding} Remember that, for when they’re older.",
    ]
  }

  comparison = "I sweep the dots into new piles again. {finding} In the lane it was {then}."
  if now <= then { return [comparison] }
  [
    comparison,
    if age == :streets {
      "The gaps have grown long. Nobody has fallen out, any more than usual. There are just more ways to go."
    } else {
      "They’re the same two men, and the coins are as fair as ever. Nothing has changed but the number of ways to go."
    },
  ]
}

pub fn ages(story: Story) -> List<Text> {
  unmet = Age.all.map(age => tally.unmet(story.chapter(age).crowd, dawn).with_commas())
  [
    "Here is their whole life on one slate. Each line drops when a pair first meets again. Dawn finds *{unmet[0]}* in the lane still waiting, *{unmet[1]}* in the streets, and *{unmet[2]}* among the stars.",
    "My chalk stops there, but a mathematician called Pólya worked out the night that never ends. In a lane or in streets, two wanderers are sure to meet again, some day. Give them up and down, and they may not.",
  ]
}
