import test_tabs { css, open_tab }
import ./reader { scroll_to, words }

with test_tabs

test "the story opens on two uncles at the door" {
  tab = open_tab("/")
  expect tab.texts(css("h1")) == ["Goodnight Again, Uncle"]
  expect tab.count(css(".figure")) == 2 and tab.count(css(".ivo .umbrella")) == 1
}

// With this seed, the uncles meet in the streets at steps 4, 56 and 58.
test "scrolling tells the walk, forward and back" {
  tab = open_tab("/?seed=1937")
  scroll_to(tab, "streets-walk", share: 0.56)
  expect words(tab, "streets-walk")
    .starts_with("Step 56 Bump! That makes 2 goodnights since the door.")
  expect words(tab, "streets-walk").contains("You never write.")
  scroll_to(tab, "streets-walk", share: 0.55)
  expect words(tab, "streets-walk")
    .starts_with("Step 55 They last met 51 steps ago. That makes 1 goodnight since")
  expect words(tab, "streets-dawn").contains("said 3 goodnights")
  expect words(tab, "streets-dawn").contains("52 steps, from step 4 to step 56")
}
