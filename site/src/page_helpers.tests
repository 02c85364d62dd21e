// Helpers for page tests, which open the story, work its controls and read its words.
import test_tabs { BrowserTab, css, open_blank_tab, wait }
import ./night { Age, Coin, Metal, Uncle }
import ./slate_helpers { column_x, pile_labels, slate_unit }

// With seed 1864, this reunites them in night 6 among the stars, at step 6.
pub const mends_night_6 = Coin { step: 4, uncle: :ivo, metal: :silver }

// Sets up a device, opens the page in it, and waits for any scrolling that the page begins with.
// The frame rate is low, so that a test can wait out a wipe quickly.
pub fn open_story(
  address: Str = "/?seed=1864",
  window: (Int, Int) = (1280, 800),
  frame_rate: Int = 10,
  has_touch: Bool = false,
  reduces_motion: Bool = false,
) -> BrowserTab {
  tab = open_blank_tab()
  if has_touch { tab.add_touch_screen() }
  if reduces_motion { tab.set_reduced_motion(true) }
  tab.resize(window.0, window.1)
  tab.visit(address)
  tab.set_frame_rate(frame_rate)
  wait(100ms)
  tab
}

// How far down the page the window is, in pixels.
pub fn scrolled(tab: BrowserTab) -> F64 { -tab.bounding_box(css("main")).y }

// Scrolls until a beat's drawing is this far along.
pub fn scroll_to(tab: BrowserTab, name: Str, share: F64 = 0.5) {
  section = tab.bounding_box(css("#the-{name}"))
  line = tab.bounding_box(css("#reading-line"))
  tab.scroll_by(css(".slate"), 0.0, section.y + section.height * (0.1 + 0.75 * share) - line.y)
  wait(100ms)
}

// How much of something can be seen, in pixels of its height. `room` is how much there's room for.
pub data Visibility { seen: F64, hidden_above: F64, hidden_below: F64, room: F64 }

// Words can be seen from the top of the window or the foot of the slate, down to the foot of the
// window or a chart's controls. Those controls don't hide themselves.
pub fn visibility_of(
  tab: BrowserTab,
  target: Str,
  window_height: Int,
  is_in_bar: Bool = false,
) -> Visibility {
  (box, easel) = (tab.bounding_box(target), tab.bounding_box(css(".easel")))
  is_under_slate = box.x < easel.x + easel.width and easel.x < box.x + box.width
  top = if is_under_slate { easel.y + easel.height } else { 0.0 }
  bar = css(".current .picker")
  foot = if is_in_bar or tab.count(bar) == 0 { F64(window_height) } else { tab.bounding_box(bar).y }
  (above, below) = (max(top - box.y, 0.0), max(box.y + box.height - foot, 0.0))
  Visibility {
    seen: box.height - above - below,
    hidden_above: above,
    hidden_below: below,
    room: foot - top,
  }
}

// All of it can be seen. Scrolling goes by whole pixels, so it may leave a fraction of one out.
pub fn is_in_sight(tab: BrowserTab, selector: Str, window_height: Int) -> Bool {
  is_in_bar = tab.count(css(":is(.picker, .picker *):is({selector})")) > 0
  visibility = visibility_of(tab, css(selector), window_height, is_in_bar: is_in_bar)
  max(visibility.hidden_above, visibility.hidden_below) <= 1.0
}

pub fn words(tab: BrowserTab, name: Str) -> Text { tab.texts(css("#the-{name} .words")).join("") }

pub fn previous_button(age: Age) -> Text {
  css("#the-{age.name}-walk button", text: "Previous goodnight")
}

pub fn next_button(age: Age) -> Text { css("#the-{age.name}-walk button", text: "Next goodnight") }

// One of the controls beside the chart of piles that's on the slate.
pub fn night_button(label: Str) -> Text { css(".current button", text: label) }

pub fn pile_list() -> Text { css(".current select") }

// What Polly says of one night, beside the chart of piles that's on the slate.
pub fn report(tab: BrowserTab) -> Text { tab.texts(css(".current .report [role=status]")).join("") }

// Clicks the column that has this label, in the chart of piles that's on the slate. `across` is a
// share of the column's width, and `y` is in the slate's units.
pub fn click_pile(tab: BrowserTab, label: Str, across: F64 = 0.5, y: F64 = 680.0) {
  id = tab.attribute(css(".current"), "id") else panic("a passage has an id")
  labels = pile_labels(id.replace("the-", ""))
  pile = labels.find_where(one => one == label) else panic("this chart has no such pile")
  unit = slate_unit(tab)
  tab.point_at(css(".slate"), column_x(F64(pile) + across, labels.size) * unit, y * unit)
  tab.pointer_down()
  tab.pointer_up()
  wait(50ms)
}

// Opens the night that has this place on a pile of the chart that's on the slate.
pub fn open_place(tab: BrowserTab, pile: Str, place: Int) {
  click_pile(tab, pile)
  for _ in 1..place { tab.click(night_button("Next night")) }
}

// Goes to the white pile among the stars, and opens the night that has this place on it.
pub fn open_parted(tab: BrowserTab, place: Int) {
  scroll_to(tab, "stars-piles")
  open_place(tab, "0", place)
}

pub fn try_a_coin(tab: BrowserTab) {
  tab.click(night_button("Try a coin on this night"))
  wait(100ms)
}

pub fn coin_button(uncle: Uncle, metal: Metal) -> Text {
  css(".coin.{metal.name}[data-owner={uncle.name}]")
}

// What Polly says under the coins on the tray.
pub fn verdict(tab: BrowserTab) -> Text { tab.texts(css(".verdict")).join("") }

pub fn turn_coin(tab: BrowserTab, coin: Coin) {
  tab.type("Go back to step", "{coin.step}")
  tab.click(coin_button(coin.uncle, coin.metal))
}
