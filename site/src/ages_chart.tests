import test_tabs { open_tab }
import ./by_hand { meetings }
import ./page_helpers { scroll_to, words }
import ./slate_helpers { points, writing, writing_start }
import ./story { Story }

test "each curve falls as its pairs first meet, and ends where the words say" with test_tabs {
  set_time_limit(180s)
  story = Story(12)
  tab = open_tab("/?seed=12")
  scroll_to(tab, "ages")
  for (label, y) in [
    ("0", 700.0), ("250", 550.0), ("500", 400.0), ("750", 250.0), ("1,000", 100.0),
  ] {
    expect writing_start(tab, "[data-writing='{label}']").y == y + 10.0
  }

  for (age, place) in [
    (Age.lane, "in the lane"),
    (Age.streets, "in the streets"),
    (Age.stars, "among the stars"),
  ] {
    firsts = story.chapter(age).crowd.filter_map(walk => meetings(walk.night).first())

    // The axis is at 700, and each pair adds 0.6.
    drawn = points(tab, ".curve-{age.name} .curve").map(at => ((700.0 - at.y) / 0.6).round())
    expect drawn == List.filled_by(101, time => F64(1000 - firsts.count(first => first <= time)))
    expect writing(tab, ".curve-{age.name} .label") == "the {age.name}: {1000 - firsts.size}"
    expect words(tab, "ages").contains(" {1000 - firsts.size} {place}")
  }
}
