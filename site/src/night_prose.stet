// Polly's words about one night on a chart of piles.
import ./night { Age }
import ./parting { is_mendable }
import ./piles { Measure, pile_for }
import ./prose { goodnights, span, steps }
import ./ranking { outdoing, rank }
import ./story { Chapter }
import ./tally { Walk }

// Readers count the nights from 1.
pub fn name(index: Int) -> Text { "night {(index + 1).with_commas()}" }

pub fn opened(measure: Measure, chapter: Chapter, index: Int) -> Text {
  walk = chapter.crowd[index]
  here = rank(measure, chapter.crowd, index)
  place = "{here.place.with_commas()} of {here.out_of.with_commas()}"
  pile = piles.label(measure, chapter.age(), here.pile)
  said = if walk.goodnights.is_empty() { "no goodnight" } else { goodnights(walk.goodnights.size) }
  facts = "Here’s *{name(index)}*, {place} on pile {pile}. It has *{said}*{in_places(walk)}, and its longest gap is {span(walk.longest_gap())}."
  if chapter.age() == :stars and remark_among_stars(walk) is some(remark) {
    "{facts} {remark}"
  } else {
    facts
  }
}

fn remark_among_stars(walk: Walk) -> Text? {
  if walk.places() >= 2 {
    // The slate is flat, so one of two places may lie behind the other.
    "From here, one star may hide another."
  } else if walk.goodnights.is_empty() and not is_mendable(walk) {
    closest = walk.night.closest_from(1)
    "No single coin reunites them. It would take *{closest.coins_apart} coins*, at step {closest.step}."
  } else {
    none
  }
}

// Goodnights in one place share a star, except in the lane, where time runs across the slate.
fn in_places(walk: Walk) -> Text {
  places = walk.places()
  if walk.night.age == :lane or places == walk.goodnights.size { return "" }
  " in *{places.with_noun("place", "places")}*"
}

pub fn empty_pile(measure: Measure, age: Age, pile: Int) -> Text {
  "*Pile {piles.label(measure, age, pile)} is empty.*"
}

pub fn her_own(measure: Measure, chapter: Chapter) -> Text {
  own = chapter.told
  (score, more) = match measure {
    :goodnights => (goodnights(own.goodnights.size), "more goodnights")
    :longest_gap => ("a longest gap of {steps(own.longest_gap().length())}", "a longer gap")
  }

  pile = piles.label(measure, chapter.age(), pile_for(measure, own))
  others = match outdoing(measure, chapter.crowd, own) {
    0 => "*none* has"
    1 => "*1* has"
    count => "*{count.with_commas()}* have"
  }

  "My own night, with {score}, would fall on *pile {pile}*, in the green box. Of the thousand, {others} {more}. Choose a pile, and I’ll open its nights."
}
