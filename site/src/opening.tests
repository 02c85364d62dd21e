import test_tabs { BrowserTab, css, open_tab }
import ./by_hand { best_first, gap_in_words, longest_gap, meeting_places, meetings }
import ./night { Night, Uncle }
import ./page_helpers { click_pile, night_button, open_place, report, scroll_to, visibility_of }
import ./slate_helpers { expect_true_to_strokes, pile_labels, points, writing }
import ./story { Story }

with test_tabs

// Both paths are whole and in the field, with the uncles at their ends and a star at each meeting.
fn expect_drawn(tab: BrowserTab, night: Night) {
  expect_true_to_strokes(tab, night, 100)
  expect tab.count(css(".meeting")) == meetings(night).size
  is_promise_due = night.age == :stars and not meetings(night).is_empty()
  expect umbrella_holders(tab) == [if is_promise_due { Uncle.otto } else { Uncle.ivo }]
  for uncle in Uncle.all {
    trail = points(tab, ".trail.{uncle.name}")
    expect trail.size == 101 and trail.all(at => 70.0 < at.x < 750.0 and 170.0 < at.y < 515.0)
    miss = points(tab, ".spot.{uncle.name}")[0] - trail[100]
    expect max(miss.x.abs(), miss.y.abs()) < 4.0
  }
}

fn umbrella_holders(tab: BrowserTab) -> List<Uncle> {
  Uncle.all.filter(uncle => tab.count(css(".{uncle.name} .umbrella")) == 1)
}

// The dots of each color are drawn in the order of their nights.
fn expect_ringed(tab: BrowserTab, met: [List<Int>], index: Int) {
  is_white = met[index].is_empty()
  dots = points(tab, if is_white { ".unmet" } else { ".met" })
  dot = dots[met[..index].count(steps => steps.is_empty() == is_white)]
  expect points(tab, ".open-dot") == [dot]
  expect tab.count(css(".open-dot.goodnight")) == Int(not is_white)
  for (name, at) in [("cx", dot.x), ("cy", dot.y)] {
    expect tab.attribute(css(".open-ring"), name)?.to_float()?.is_near(at, 0.06) == true
  }
}

test "a click in any column opens its first night, which is the one that's drawn, said and ringed" {
  set_time_limit(300s)
  age = Age.all[each(0..3)]
  crowd = Story(12).chapter(age).crowd
  met = crowd.map(walk => meetings(walk.night))
  tab = open_tab("/?seed=12")
  for part in ["piles", "gaps"] {
    labels = pile_labels("{age.name}-{part}")
    scores = met.map(steps => if part == "piles" { Int(steps.size) } else { longest_gap(steps) })
    piles = scores.map(score => if part == "piles" {
      min(score, labels.size - 1)
    } else {
      (score + 9) / 10 - 1
    })

    scroll_to(tab, "{age.name}-{part}")
    for pile, label in labels {
      // Near either side of the column: over the pile, on it, or on its label.
      click_pile(tab, label, across: [0.1, 0.9][pile % 2], y: [555.0, 688.0, 750.0][pile % 3])
      numbers = best_first(scores).filter(number => piles[number - 1] == pile)
      expect tab.count(css(".own-pile")) == Int(numbers.is_empty())
      if numbers.is_empty() {
        expect report(tab).contains(" is empty. My own night") and tab.count(css(".open-ring")) == 0
        continue
      }

      index = numbers[0] - 1
      said = report(tab).replace("no goodnight", "0 goodnights")
      expect said.starts_with("Here’s night {numbers[0]}, 1 of {numbers.size} on pile {label}.")
      places = meeting_places(crowd[index].night)
      is_shared = age != :lane and places < met[index].size
      in_places = if is_shared { " in {places.with_noun("place", "places")}" } else { "" }
      expect said.contains(
        "It has {met[index].size.with_noun("goodnight", "goodnights")}{in_places}, and its longest gap is {gap_in_words(met[index])}."
      )
      expect writing(tab, ".counter") == "night {numbers[0]}"
      expect_drawn(tab, crowd[index].night)
      expect_ringed(tab, met, index)
    }
  }
}

// Stars that are drawn in the same place look like one.
fn stars_seen(tab: BrowserTab) -> Int {
  Set.of(tab.bounding_boxes(css(".meeting")).map(box => "{box.x} {box.y}")).size
}

test "when goodnights share a star, Polly says as many places as there are stars to see" {
  set_time_limit(180s)
  tab = open_tab("/?seed=1864")
  scroll_to(tab, "streets-gaps")
  click_pile(tab, "21-30")
  for (number, count, places) in [(358, 7, 5), (822, 7, 6), (43, 8, 7)] {
    expect report(tab).starts_with("Here’s night {number}, ")
      and report(tab).contains("pile 21-30.")
    expect report(tab).contains("It has {count} goodnights in {places} places, and its longest")
    expect stars_seen(tab) == places
    tab.click(night_button("Next night"))
  }

  scroll_to(tab, "lane-piles")
  click_pile(tab, "30+")
  expect report(tab).contains("It has 44 goodnights, and its longest") and stars_seen(tab) == 44
}

test "an open night shows only at its own two charts, and its ring flies with its dot" {
  set_time_limit(120s)
  met = Story(1864).lane.crowd.map(walk => meetings(walk.night))
  tab = open_tab("/?seed=1864")
  scroll_to(tab, "lane-piles")
  click_pile(tab, "30+")
  for (passage, stars) in [("lane-crowd", 16), ("lane-dawn", 16), ("streets-piles", 4)] {
    scroll_to(tab, passage, share: 1.05)
    expect tab.count(css(".meeting")) == stars and tab.count(css(".open-ring")) == 0
    expect tab.count(css(".pile-columns")) == Int(passage == "streets-piles")
  }

  for share in [0.5, 0.05] {
    scroll_to(tab, "lane-gaps", share: share)
    expect tab.count(css(".meeting")) == 44 and tab.count(css(".pile-columns")) == Int(share == 0.5)
    expect_ringed(tab, met, 56)
  }

  expect tab.texts(css(".report [aria-live=polite]")) == [report(tab)]
  expect report(tab).starts_with("Here’s night 57, ") and tab.address() == "/?seed=1864"
}

test "the crowd is moved so that an open night lies on its own faint path" {
  set_time_limit(120s)
  tab = open_tab("/?seed=1864")
  for (passage, pile, index) in [
    ("lane-piles", "30+", 56), ("streets-piles", "8+", 185), ("stars-gaps", "91-100", 0),
  ] {
    scroll_to(tab, passage)
    click_pile(tab, pile)
    bold = tab.bounding_box(css(".trail.otto"))
    faint = tab.bounding_box(css("[data-index='{index}'] .otto"))

    // A faint path is set off by up to half a pace, and a pace is at most 28 pixels here.
    expect bold.x.is_near(faint.x, 18.0) and bold.y.is_near(faint.y, 18.0)
    expect bold.width.is_near(faint.width, 7.0) and bold.height.is_near(faint.height, 7.0)
  }
}

const may_hide = "From here, one star may hide another."

test "among the stars, Polly warns that one may hide another, if they met in more than one place" {
  set_time_limit(180s)
  tab = open_tab("/?seed=1864")
  scroll_to(tab, "stars-piles")
  for (pile, place, said, warns) in [
    ("2", 11, "night 225, 11 of 56 on pile 2. It has 2 goodnights, and", true),
    ("3+", 1, " on pile 3+. It has 6 goodnights in 4 places, and", true),
    ("2", 49, "night 852, 49 of 56 on pile 2. It has 2 goodnights in 1 place, and", false),
    ("1", 1, "night 2, 1 of ", false),
  ] {
    open_place(tab, pile, place)
    expect report(tab).contains(said) and report(tab).ends_with(may_hide) == warns
  }

  scroll_to(tab, "streets-gaps")
  click_pile(tab, "21-30")
  expect report(tab).starts_with("Here’s night 358, ") and not report(tab).contains(may_hide)
}

test "on a phone, all of her words for the busiest night among the stars are in sight" {
  set_time_limit(120s)
  tab = open_tab("/?seed=1864")
  tab.resize(390, 760)
  scroll_to(tab, "stars-piles", share: each(0.0, 0.5, 1.1))
  open_place(tab, "3+", 1)
  expect report(tab).starts_with("Here’s night 650, ") and report(tab).ends_with(may_hide)
  visibility = visibility_of(tab, css(".current .report"), 760)
  expect visibility.hidden_above == 0.0 and visibility.hidden_below <= 1.0
}

test "Otto has his umbrella back in an open night among the stars, if they met in it" {
  set_time_limit(180s)
  tab = open_tab("/?seed=1864")
  scroll_to(tab, "stars-piles")
  for (pile, place, number, holder) in [
    ("2", 11, 225, Uncle.otto),
    ("0", 1, 1, :ivo),
    ("1", 1, 2, :otto),
  ] {
    open_place(tab, pile, place)
    expect report(tab).starts_with("Here’s night {number}, ") and umbrella_holders(tab) == [holder]
  }

  tab.click(night_button("Close this night"))
  expect report(tab).starts_with("My own night") and umbrella_holders(tab) == [:ivo]

  scroll_to(tab, "lane-piles")
  click_pile(tab, "5")
  tab.click(night_button("Next night"))
  expect report(tab).starts_with("Here’s night 34, ") and umbrella_holders(tab) == [:ivo]
  scroll_to(tab, "streets-gaps")
  click_pile(tab, "21-30")
  expect report(tab).starts_with("Here’s night 358, ") and umbrella_holders(tab) == [:ivo]
}
