import test_tabs { css, open_tab, wait }
import ./by_hand { heads }
import ./night { Coin }
import ./page_helpers { open_story, scroll_to, turn_coin, words }
import ./slate_helpers { writing }
import ./story { Story }

test "the ending follows the coin that's turned now, and not one that was tried before"
    with test_tabs {
  set_time_limit(180s)

  // Ivo passes to the east at step 63, so his silver heads will do, and so will Otto's silver
  // tails.
  night = Story(1931).parting.night
  lucky = heads(night, :ivo, :silver, 63) + 63 - heads(night, :otto, :silver, 63)
  tab = open_tab("/?seed=1931")
  tab.set_reduced_motion(true)
  scroll_to(tab, "ending")
  expect words(tab, "ending").starts_with("You’ve left the coins as they fell.")
  expect words(tab, "ending").contains("Of the 600 coins in that night, {lucky} would bring")

  tab.click("Back to the coins")
  wait(100ms)
  expect tab.count(css(".scrubber")) == 1
  turn_coin(tab, Coin { step: 33, uncle: :ivo, metal: :silver })
  tab.click("Hear what they say ↓")
  wait(100ms)
  expect words(tab, "ending").starts_with("“This is yours,” says Ivo, at step 63.")
  expect words(tab, "ending").contains("{lucky} would have done it.")
  expect writing(tab, ".last-words") == "Goodnight again, Uncle."

  turn_coin(tab, Coin { step: 33, uncle: :ivo, metal: :gold })
  scroll_to(tab, "ending")
  expect words(tab, "ending").starts_with("Turning Ivo’s gold at step 33 was a kind thought")
  expect writing(tab, ".last-words") == "Goodnight, Uncle."
}

test "a screen reader is told which ending is on the slate" with test_tabs {
  set_time_limit(120s)
  tab = open_story(reduces_motion: true)
  scroll_to(tab, "ending")
  expect tab.name_of(css(".slate")) == "Two old men on separate clouds"
  turn_coin(tab, Coin { step: 5, uncle: :otto, metal: :copper })
  scroll_to(tab, "ending")
  expect tab.name_of(css(".slate")) == "Two old men share an umbrella, in a shower of stars"
}
