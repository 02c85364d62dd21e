// Polly's words about one night on a chart of piles.
import ./heaps { Measure, pile_for }
import ./prose { goodnights, steps }
import ./ranking { outdoing }
import ./story { Chapter }

pub fn her_own(measure: Measure, chapter: Chapter) -> Text {
  own = chapter.told
  (score, more) = match measure {
    :goodnights => (goodnights(own.goodnights.size), "more goodnights")
    :longest_gap => ("a longest gap of {steps(own.longest_gap().length())}", "a longer gap")
  }

  pile = heaps.label(measure, chapter.age(), pile_for(measure, own))
  others = match outdoing(measure, chapter.crowd, own) {
    0 => "*none* has"
    1 => "*1* has"
    count => "*{count.with_commas()}* have"
  }

  "My own night, with {score}, would fall on *pile {pile}*, in the green box. Of the thousand, {others} {more}. Choose a pile, and I’ll open its nights."
}
