// The puzzle in the address.
import test_tabs { BrowserTab, css, open_tab, wait }
import ./by_hand { apart_all_night }
import ./night { Coin }
import ./page_helpers {
  coin_button, mends_night_6, open_parted, open_story, scroll_to, scrolled, try_a_coin, turn_coin,
  verdict, words,
}
import ./slate_helpers { charted_distances, points, writing }
import ./story { Story }

with test_tabs

fn is_at_tray(tab: BrowserTab, night: Str, step: Int) -> Bool {
  tab.count(css("#the-coin.current:focus")) == 1
    and tab.name_of(css("#the-coin")) == "The coins of {night}"
    and tab.value("Go back to step") == "{step}"
}

test "the address follows the coin at once, and leaves the page, the focus and the history alone" {
  set_time_limit(180s)
  tab = open_story("/?seed=12")
  tab.visit("/")
  scroll_to(tab, "coin", share: 0.4)
  expect tab.address() == "/"
  place = scrolled(tab)
  turn_coin(tab, Coin { step: 5, uncle: :otto, metal: :copper })
  expect tab.address() == "/?seed=1864&coin=5-otto-copper"
  wait(300ms)
  expect tab.count(css(".sleeve")) == 1 and tab.is_focused(coin_button(:otto, :copper))

  turn_coin(tab, Coin { step: 60, uncle: :ivo, metal: :gold })
  expect tab.address() == "/?seed=1864&coin=60-ivo-gold"
  tab.click("Ask for a hint")
  tab.type("Go back to step", "12")
  wait(300ms)
  expect tab.address() == "/?seed=1864&coin=60-ivo-gold"
  tab.click("Put it back")
  wait(300ms)
  expect tab.address() == "/?seed=1864" and scrolled(tab) == place
  expect tab.value("Go back to step") == "12" and tab.count(css(".ring")) == 1
  tab.back()
  expect tab.address() == "/?seed=12"
}

test "the address names the night on the tray, and not one that's only open" {
  set_time_limit(180s)
  tab = open_story()
  open_parted(tab, 5)
  expect tab.address() == "/?seed=1864"
  try_a_coin(tab)
  expect tab.address() == "/?seed=1864&night=6"
  turn_coin(tab, mends_night_6)
  expect tab.address() == "/?seed=1864&night=6&coin=4-ivo-silver"
  turn_coin(tab, mends_night_6)
  expect tab.address() == "/?seed=1864&night=6"
  tab.click("Back to Polly’s night")
  expect tab.address() == "/?seed=1864"
}

test "turning a coin after a chapter link doesn't go back to that chapter" {
  set_time_limit(120s)
  tab = open_story("/?seed=-7")
  tab.click(css("nav a", text: "One coin"))
  wait(100ms)
  scroll_to(tab, "coin", share: 0.4)
  place = scrolled(tab)
  turn_coin(tab, mends_night_6)
  wait(300ms)
  expect tab.address() == "/?seed=-7&coin=4-ivo-silver" and scrolled(tab) == place
  expect tab.is_focused(coin_button(:ivo, :silver))
}

test "an address with a night and a coin opens at the tray, with the path redrawn" {
  set_time_limit(180s)
  tab = open_story("/?seed=1864&night=6&coin=4-ivo-silver")
  expect is_at_tray(tab, "night 6", 4) and tab.count(css(".sleeve, .ring")) == 0
  expect tab.name_of(css("[aria-pressed=true]")) == "Ivo’s silver: tails, west"
  expect verdict(tab).ends_with("says west. And at step 6, bump! You’ve bought them 2 goodnights.")
  expect writing(tab, ".counter") == "step 6" and writing(tab, ".greeting") == "goodnight again!"
  night = Story(1864).stars.crowd[5].night.turned(mends_night_6)
  expect charted_distances(tab) == apart_all_night(night)
  expect words(tab, "ending").contains("Of the 600 coins in night 6, 50 would have done it.")

  scroll_to(tab, "stars-piles")
  expect tab.texts(css(".report")).count(said => said.starts_with("My own night")) == 6
  expect points(tab, ".unmet").size == 736
  tab.click("Back to Polly’s night")
  expect tab.address() == "/?seed=1864"
}

test "an address with just a coin turns it in Polly's night, and the next coin puts it back" {
  set_time_limit(120s)
  tab = open_story("/?coin=60-ivo-gold")
  expect is_at_tray(tab, "Polly’s night", 60) and tab.address() == "/?seed=1864&coin=60-ivo-gold"
  expect verdict(tab)
    == "Ivo’s gold at step 60 now says up. No goodnight. From there on, the nearest they come is 5 coins apart, at step 60."
  turn_coin(tab, Coin { step: 27, uncle: :ivo, metal: :copper })
  wait(4s)
  expect verdict(tab).contains("And at step 53, bump!")
  tab.type("Go back to step", "60")
  expect tab.name_of(coin_button(:ivo, :gold)) == "Ivo’s gold: tails, down"
}

test "a chapter link keeps the puzzle, a telling drops it, and Back and Forward follow" {
  set_time_limit(180s)
  sent = "/?seed=25&night=1000&coin=41-otto-copper"
  tab = open_story(sent)
  tray = words(tab, "coin")
  expect is_at_tray(tab, "night 1,000", 41) and tray.contains("says north. And at step 41, bump!")
  expect words(tab, "ending").contains("Of the 600 coins in night 1,000, 76 would have done it.")
  tab.click(css("nav a", text: "The lane"))
  wait(100ms)
  expect tab.count(css("#the-lane-setting.current")) == 1 and words(tab, "coin") == tray
  expect tab.address() == "{sent}#the-lane-setting"

  expect tab.value("Seed") == "25"
  tab.click("Tell this one")
  wait(100ms)
  expect tab.count(css("#the-cover.current")) == 1 and tab.address() == "/?seed=25"
  afresh = words(tab, "coin")
  expect afresh.starts_with("Step 30") and verdict(tab).starts_with("Slide to a step")
  tab.back()
  expect words(tab, "coin") == tray and tab.address() == "{sent}#the-lane-setting"
  tab.forward()
  expect words(tab, "coin") == afresh and tab.address() == "/?seed=25"
}

test "Back to another seed brings its puzzle, even in the middle of a wipe" {
  set_time_limit(180s)
  tab = open_story("/?seed=1864&night=6&coin=4-ivo-silver")
  (tray, ending) = (words(tab, "coin"), words(tab, "ending"))
  tab.type("Seed", "25")
  tab.click("Tell this one")
  tab.click("Ask for a hint")
  turn_coin(tab, mends_night_6)
  expect verdict(tab).ends_with("Mind my sleeve…")
  tab.back()
  expect words(tab, "coin") == tray and words(tab, "ending") == ending
  tab.forward()
  expect tab.address() == "/?seed=25&coin=4-ivo-silver" and verdict(tab).contains(" now says ")
  expect tab.count(css(".whose")) == 0 and tab.texts(css(".hint")).join("") == ""
}

test "Back from the ending leaves the hints and the slider alone" {
  set_time_limit(120s)
  tab = open_story("/?seed=1864&coin=60-ivo-gold")
  tab.click("Ask for a hint")
  tab.type("Go back to step", "12")
  tray = words(tab, "coin")
  tab.click("Back to the coins")
  tab.back()
  expect words(tab, "coin") == tray and tray.starts_with("Step 12") and tray.contains("ringed")
}

test "a friend, or a reload, gets what the reader had, from wherever it's copied" {
  set_time_limit(240s)
  (address, coin) = each(
    ("/?seed=1864&night=6", mends_night_6),
    ("/?seed=-999999999999999999", Coin { step: 100, uncle: :otto, metal: :gold }),
  )
  tab = open_story(address)
  tab.set_reduced_motion(true)
  turn_coin(tab, coin)
  seen = ["offer", "coin", "ending"].map(name => words(tab, name))
  tab.click(css("nav a", text: "The stars"))
  scroll_to(tab, "stars-dawn")
  friend = open_tab(tab.address(), browser: "friend")
  tab.reload()
  wait(500ms)
  for reader in [friend, tab] {
    expect ["offer", "coin", "ending"].map(name => words(reader, name)) == seen
    expect reader.count(css("#the-coin.current")) == 1
  }
}

// The uncles meet in night 2, and no one coin reunites them in night 1.
test "Polly says when she can't follow an address, until a coin is turned" {
  set_time_limit(240s)
  parts = each(
    "night=0",
    "night=1001",
    "night=six",
    "coin=101-ivo-gold",
    "coin=4-polly-silver",
    "night=6&coin=4-ivo-tin",
    "night=1001&coin=5-otto-copper",
    "night=1",
    "night=2",
    "coin=",
    "night",
    "coin=%FF%",
  )
  tab = open_story("/?seed=1864&{parts}")
  expect is_at_tray(tab, "Polly’s night", 30) and tab.count(css("[aria-pressed=true]")) == 0
  expect tab.address() == "/?seed=1864"
  expect verdict(tab).starts_with("I couldn’t follow that address")
  turn_coin(tab, mends_night_6)
  expect verdict(tab).starts_with("Over goes")
  tab.click("Put it back")
  expect verdict(tab).starts_with("Slide to a step")
}

test "her remark outlasts a hint and a chapter link, but not another puzzle or telling" {
  set_time_limit(180s)
  tab = open_story("/?night=0#the-lane-setting")
  expect is_at_tray(tab, "Polly’s night", 30) and tab.address() == "/?seed=1864"
  tab.click("Ask for a hint")
  tab.click(css("nav a", text: "The stars"))
  open_parted(tab, 5)
  expect verdict(tab).starts_with("I couldn’t follow that address")
  if each(true, false) { try_a_coin(tab) } else { tab.click("Tell this one") }
  expect verdict(tab).starts_with("Slide to a step")
}

test "Polly can't follow a puzzle whose seed is spoiled, and says so until a coin is turned" {
  set_time_limit(240s)
  tab = open_story(
    each(
      "/?seed=25x&coin=27-ivo-copper",
      "/?seed=&night=6",
      "/?coin=27-ivo-copper&seed=25.",
      "/?seed=99999999999999999999&coin=27-ivo-copper",
      "/?seed&night=6&coin=4-ivo-silver#the-lane-setting",
    )
  )
  expect verdict(tab).starts_with("I couldn’t follow that address")
  expect is_at_tray(tab, "Polly’s night", 30) and tab.count(css("[aria-pressed=true]")) == 0
  expect tab.address() == "/?seed=1864" and tab.value("Seed") == "1864"
  turn_coin(tab, mends_night_6)
  expect verdict(tab).starts_with("Over goes")
}

test "a coin is followed with a whole seed or with none, and a bad seed by itself is ignored" {
  set_time_limit(180s)
  tab = open_story("/?seed=25&coin=27-ivo-copper")
  expect verdict(tab)
    .ends_with("No goodnight. From there on, the nearest they come is 2 coins apart, at step 49.")
  tab.visit("/?coin=27-ivo-copper")
  expect verdict(tab).contains("And at step 53, bump!")
  tab.visit("/?seed=25x")
  wait(100ms)
  expect tab.count(css("#the-cover.current")) == 1 and tab.value("Seed") == "1864"
  expect verdict(tab).starts_with("Slide to a step") and tab.address() == "/?seed=25x"
}

test "the first of a repeated part counts, and the address is left with just that" {
  set_time_limit(180s)
  (sent, kept, said) = each(
    (
      "/?seed=25&seed=12&coin=27-ivo-copper",
      "/?seed=25&coin=27-ivo-copper",
      "No goodnight. From there on, the nearest they come is 2 coins apart, at step 49.",
    ),
    (
      "/?seed=1864&coin=5-otto-copper&coin=60-ivo-gold",
      "/?seed=1864&coin=5-otto-copper",
      "And at step 53, bump!",
    ),
    (
      "/?seed=1864&night=6&night=4&coin=4-ivo-silver",
      "/?seed=1864&night=6&coin=4-ivo-silver",
      "And at step 6, bump!",
    ),
  )
  tab = open_story(sent)
  expect tab.address() == kept and verdict(tab).contains(said)
}

test "an address that's padded, out of order or has other parts is followed, and written plainly" {
  set_time_limit(120s)
  tab = open_story("/?coin=04-ivo-silver&from=polly&night=006&seed=01864")
  expect tab.address() == "/?seed=1864&night=6&coin=4-ivo-silver"
  expect verdict(tab).ends_with("And at step 6, bump! You’ve bought them 2 goodnights.")
}

test "a coin is followed with the largest seed, and not with the next" {
  set_time_limit(180s)
  largest = "/?seed=9223372036854775807&coin=4-ivo-copper"
  tab = open_story(largest)
  expect tab.address() == largest and verdict(tab).contains("now says south. And at step 48, bump!")
  expect words(tab, "ending").contains("Of the 600 coins in that night, 49 would have done it.")
  tab.visit("/?seed=9223372036854775808&coin=4-ivo-copper")
  wait(100ms)
  expect verdict(tab).starts_with("I couldn’t follow that address")
    and tab.address() == "/?seed=1864"
}
