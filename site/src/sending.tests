// The puzzle in the address.
import test_tabs { BrowserTab, css, open_tab, wait }
import ./night { Coin }
import ./reader { open_parted, scroll_to, try_a_coin, turn_coin, words }

with test_tabs

const mends_night_6 = Coin { step: 4, uncle: :ivo, metal: :silver }

fn open_at(address: Str) -> BrowserTab {
  tab = open_tab(address)
  tab.set_frame_rate(10)
  wait(100ms)
  tab
}

fn scrolled(tab: BrowserTab) -> F64 { -tab.bounding_box(css("main")).y }

test "the address follows the coin at once, and leaves the page, the focus and the history alone" {
  set_time_limit(180s)
  tab = open_at("/?seed=12")
  tab.visit("/")
  scroll_to(tab, "coin", share: 0.4)
  expect tab.address() == "/"
  place = scrolled(tab)
  turn_coin(tab, Coin { step: 5, uncle: :otto, metal: :copper })
  expect tab.address() == "/?seed=1864&coin=5-otto-copper"
  wait(300ms)
  expect tab.count(css(".sleeve")) == 1 and tab.is_focused(css(".coin.copper[data-owner=otto]"))

  turn_coin(tab, Coin { step: 60, uncle: :ivo, metal: :gold })
  expect tab.address() == "/?seed=1864&coin=60-ivo-gold"
  tab.click("Ask for a hint")
  tab.type("Go back to step", "12")
  wait(300ms)
  expect tab.address() == "/?seed=1864&coin=60-ivo-gold"
  tab.click("Put it back")
  wait(300ms)
  expect tab.address() == "/?seed=1864" and scrolled(tab) == place
  expect tab.value("Go back to step") == "12" and tab.count(css(".ring")) == 1
  tab.back()
  expect tab.address() == "/?seed=12"
}

test "the address names the night on the tray, and not one that's only open" {
  set_time_limit(180s)
  tab = open_at("/?seed=1864")
  open_parted(tab, 5)
  expect tab.address() == "/?seed=1864"
  try_a_coin(tab)
  expect tab.address() == "/?seed=1864&night=6"
  turn_coin(tab, mends_night_6)
  expect tab.address() == "/?seed=1864&night=6&coin=4-ivo-silver"
  turn_coin(tab, mends_night_6)
  expect tab.address() == "/?seed=1864&night=6"
  tab.click("Back to Polly’s night")
  expect tab.address() == "/?seed=1864"
}

test "turning a coin after a chapter link doesn't go back to that chapter" {
  set_time_limit(120s)
  tab = open_at("/?seed=-7")
  tab.click(css("nav a", text: "One coin"))
  wait(100ms)
  scroll_to(tab, "coin", share: 0.4)
  place = scrolled(tab)
  turn_coin(tab, mends_night_6)
  wait(300ms)
  expect tab.address() == "/?seed=-7&coin=4-ivo-silver" and scrolled(tab) == place
  expect tab.is_focused(css(".coin.silver[data-owner=ivo]"))
}
