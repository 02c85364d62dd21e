import test_tabs { css, open_tab, wait }
import ./page_helpers { open_story, scroll_to, verdict, words }

with test_tabs

test "the story opens on two uncles at the door" {
  set_time_limit(120s)
  tab = open_tab("/")
  expect tab.texts(css("h1")) == ["Goodnight Again, Uncle"]
  expect tab.count(css(".figure")) == 2 and tab.count(css(".ivo .umbrella")) == 1
}

// With this seed, the uncles meet in the streets at steps 4, 56 and 58.
test "scrolling tells the walk, forward and back" {
  set_time_limit(120s)
  tab = open_tab("/?seed=1937")
  scroll_to(tab, "streets-walk", share: 0.56)
  expect words(tab, "streets-walk")
    .starts_with("Step 56 Bump! That makes 2 goodnights since the door.")
  expect words(tab, "streets-walk").contains("You never write.")
  scroll_to(tab, "streets-walk", share: 0.55)
  expect words(tab, "streets-walk")
    .starts_with("Step 55 They last met 51 steps ago. That makes 1 goodnight since")
  expect words(tab, "streets-walk").contains("I hope he hasn’t fallen in the canal.")
  expect words(tab, "streets-dawn").contains("said 3 goodnights")
  expect words(tab, "streets-dawn").contains("52 steps, from step 4 to step 56")
}

test "among the stars, Polly says why paths can cross without a meeting" {
  set_time_limit(120s)
  tab = open_tab("/")
  scroll_to(tab, "stars-walk", share: 0.6)
  expect words(tab, "stars-walk").starts_with("Step 60 They haven’t met")
  expect words(tab, "stars-walk")
    .ends_with("one behind the other, or were walked at different times.")
  expect tab.count(css("[id$=walk] .aside")) == 1
}

test "the chapter links bring the slate along, and keep the seed" {
  set_time_limit(120s)
  tab = open_tab("/?seed=12#the-streets-setting")
  wait(200ms)
  expect tab.texts(css("[aria-current]")) == ["The streets"]
  tab.click(css("nav a", text: "The stars"))
  wait(200ms)
  expect tab.count(css(".legend")) == 3 and tab.texts(css("[aria-current]")) == ["The stars"]
  expect tab.address() == "/?seed=12#the-stars-setting"
}

test "on a small screen, the coins and the verdict can be seen beside the whole slate" {
  set_time_limit(120s)
  (width, height) = each((390, 760), (340, 660), (820, 1100), (844, 390))
  tab = open_tab("/")
  tab.resize(width, height)
  scroll_to(tab, "coin", share: 0.3)
  expect not tab.overflows_horizontally(css("html"))
  slate = tab.bounding_box(css(".slate"))
  expect slate.y >= 0.0 and slate.y + slate.height <= F64(height)
  for box in tab.bounding_boxes(css(".when, .coin, .verdict")) {
    expect not box.overlaps(slate) and box.y + box.height <= F64(height)
  }
}

test "the example in README.md mends Polly's night" {
  set_time_limit(120s)
  tab = open_story("/?seed=1864")
  tab.click("One coin")
  scroll_to(tab, "coin")
  tab.type("Go back to step", "5")
  tab.click(css("[aria-label='Otto’s coins'] button:first-of-type"))
  wait(5s)
  expect verdict(tab)
    == "Otto’s copper at step 5 now says south. And at step 53, bump! You’ve bought them another goodnight."
  expect tab.address() == "/?seed=1864&coin=5-otto-copper"
}

test "nothing that a reader does at random breaks the page" {
  set_time_limit(300s)
  tab = open_tab("/")
  tab.set_frame_rate(4)
  scroll_to(tab, "coin", share: 0.4)
  tab.run_random_steps(40)
}
