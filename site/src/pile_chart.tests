import test_tabs { BrowserTab, css, open_tab }
import ./by_hand { longest_gap, meetings }
import ./chalk { Point, point }
import ./page_helpers { scroll_to, words }
import ./slate_helpers { columns_to, points, slate_unit, writing }
import ./story { Story }

with test_tabs

fn is_clear_of(tab: BrowserTab, selector: Str, drawn: [Point]) -> Bool {
  (slate, box) = (tab.bounding_box(css(".slate")), tab.bounding_box(css(selector)))
  unit = slate_unit(tab)
  not drawn.any(dot => {
    at = point(slate.x - box.x, slate.y - box.y) + dot * unit
    0.0 <= at.x <= box.width and 0.0 <= at.y <= box.height
  })
}

// Counts the dots that are drawn above each label, and checks any number that's written on them.
fn expect_piles(tab: BrowserTab, piles: [Int], pile_count: Int) {
  drawn = points(tab, ".met") + points(tab, ".unmet")
  expect drawn.size == piles.size
  for pile in 0..pile_count {
    size = piles.count(other => other == pile)
    expect drawn.count(dot => columns_to(dot.x, pile_count).floor() == F64(pile)) == size
    if size > 0 and (pile_count <= 10 or pile % 5 == 0) {
      expect writing(tab, ".pile-{pile} .size") == "{size}"
      expect is_clear_of(tab, ".pile-{pile} .size", drawn)
    }
  }
}

test "both charts, and the words about them, agree with the slow walk of every night" {
  set_time_limit(180s)
  (age, pile_count) = each((Age.lane, 31), (Age.streets, 9), (Age.stars, 4))
  story = Story(12)
  met = story.chapter(age).crowd.map(walk => meetings(walk.night))
  counts = met.map(steps => Int(steps.size))
  unmet = counts.count(count => count == 0)
  rate = (100_000.0 / F64(counts.sum())).to_fixed(0)
  tab = open_tab("/?seed=12")

  scroll_to(tab, "{age.name}-piles")
  expect_piles(tab, counts.map(count => min(count, pile_count - 1)), pile_count)
  expect points(tab, ".unmet").size == unmet
  expect writing(tab, ".pile-0 .label") == "0"
  expect writing(tab, ".pile-{pile_count - 1} .label") == "{pile_count - 1}+"
  expect words(tab, "{age.name}-piles").contains(
    "1,000 nights come to {counts.sum().with_commas()} goodnights, or about one in every {rate} steps. The most in any one night is {counts.max() else 0}. On {unmet} nights,"
  )

  scroll_to(tab, "{age.name}-gaps", share: 0.8)
  gaps = met.map(steps => longest_gap(steps))
  average = (F64(gaps.sum()) / 1000.0).to_fixed(0)
  expect_piles(tab, gaps.map(gap => (gap + 9) / 10 - 1), 10)
  expect writing(tab, ".pile-9 .label") == "91-100"
  expect words(tab, "{age.name}-gaps").contains("longest gap is {average} steps.")
  if age == :lane {
    for later in ["streets-gaps", "stars-gaps"] {
      expect words(tab, later).contains("In the lane it was {average}.")
    }
  }
}

test "the piles hold only the nights that have been chalked" {
  set_time_limit(120s)
  tab = open_tab("/?seed=12")
  scroll_to(tab, "streets-crowd", share: 0.4)
  chalked =
    Story(12).streets.crowd[..tab.count(css(".other-night"))].map(walk => meetings(walk.night))
  expect chalked.size > 100
  expect_piles(tab, chalked.map(steps => min(Int(steps.size), 8)), 9)
}

test "Polly's own night has its pile boxed but gets no dot, and she counts those that outdo it" {
  set_time_limit(180s)
  tab = open_tab("/?seed=1864")
  for (passage, pile, pile_count, label, others) in [
    ("lane-piles", 16, 31, "16", "217 have more goodnights"),
    ("lane-gaps", 2, 10, "21-30", "936 have a longer gap"),
    ("streets-piles", 4, 9, "4", "82 have more goodnights"),
    ("streets-gaps", 5, 10, "51-60", "934 have a longer gap"),
    ("stars-piles", 0, 4, "0", "264 have more goodnights"),
    ("stars-gaps", 9, 10, "91-100", "none has a longer gap"),
  ] {
    scroll_to(tab, passage)
    expect words(tab, passage)
      .contains("pile {label}, in the green box. Of the thousand, {others}. Choose a pile")
    box = points(tab, ".own-pile")
    expect box.map(corner => columns_to(corner.x, pile_count).round())
      == [pile, pile, pile + 1, pile + 1, pile].map(edge => F64(edge))
    drawn = points(tab, ".met") + points(tab, ".unmet")
    expect drawn.size == 1000
    if passage == "lane-piles" { expect drawn.count(dot => box[0].x < dot.x < box[3].x) == 30 }
  }
}

test "a chart of gaps has a key to white and yellow" {
  set_time_limit(120s)
  tab = open_tab("/")
  for age in Age.all {
    scroll_to(tab, "{age.name}-gaps")
    expect writing(tab, ".key > :not(.goodnight) g") == "never met"
    expect writing(tab, ".key > .goodnight g") == "met again"
  }
}
