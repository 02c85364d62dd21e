import test_tabs { css, open_tab, wait }
import ./night { Coin }
import ./page_helpers { scroll_to, turn_coin, verdict, words }

with test_tabs

test "another seed starts from the top, just as its address would, even in the middle of a wipe" {
  set_time_limit(180s)
  tab = open_tab("/?seed=1931")
  tab.set_frame_rate(5)
  first = tab.texts(css("#the-lane-piles"))
  scroll_to(tab, "coin", share: 0.4)
  tab.click("Ask for a hint")
  turn_coin(tab, Coin { step: 33, uncle: :ivo, metal: :silver })
  tab.type("Seed", " 12 ")
  tab.press("enter")
  wait(3s)
  expect tab.address() == "/?seed=12" and tab.count(css("#the-cover.current")) == 1
  expect tab.texts(css("#the-lane-piles")) != first
  expect tab.screen() == open_tab("/?seed=12").screen()
  tab.back()
  expect tab.texts(css("#the-lane-piles")) == first and tab.value("Seed") == "1931"
}

test "the chapter links keep the coin and the hint, and telling the same seed again doesn't" {
  set_time_limit(120s)
  tab = open_tab("/?seed=1864")
  tab.set_reduced_motion(true)
  scroll_to(tab, "coin", share: 0.4)
  tab.click("Ask for a hint")
  turn_coin(tab, Coin { step: 27, uncle: :ivo, metal: :copper })
  tab.click(css("nav a", text: "The lane"))
  wait(100ms)
  scroll_to(tab, "coin", share: 0.4)
  expect verdict(tab).contains("And at step 53, bump!") and tab.count(css(".ring")) == 1

  tab.click("Tell this one")
  wait(100ms)
  scroll_to(tab, "coin", share: 0.4)
  expect tab.value("Go back to step") == "30" and verdict(tab).contains("Slide to a step")
  expect tab.texts(css(".hint")).join("") == "" and tab.count(css(".ring")) == 0
  expect words(tab, "ending").starts_with("You’ve left the coins as they fell.")
}

test "a story with no spare night says that every coin was tossed" {
  set_time_limit(120s)
  expect words(open_tab("/?seed=12"), "colophon").contains(
    "Every coin here was tossed from the seed 12, and every number was counted from those coins. I chose the three nights"
  )
}

test "either button goes back to the cover, and only one changes the seed" {
  set_time_limit(120s)
  button = each("Tell this one", "Toss new coins")
  tab = open_tab("/?seed=12")
  tab.click(button)
  wait(200ms)
  expect tab.count(css("#the-cover.current")) == 1
  expect (tab.address() == "/?seed=12") == (button == "Tell this one")
}

test "a seed that isn't a whole number is refused in the form, and ignored in the address" {
  set_time_limit(120s)
  tab = open_tab("/?seed=umbrella")
  expect words(tab, "colophon").contains("from the seed 1864,")
  for mistake in ["", "1.5", "99999999999999999999"] {
    tab.type("Seed", mistake)
    expect tab.is_disabled("Tell this one")
      and words(tab, "colophon").contains("A seed is a whole number")
  }

  tab.type("Seed", "999999999999999999")
  tab.click("Tell this one")
  expect words(tab, "colophon").contains("from the seed 999999999999999999,")
}
