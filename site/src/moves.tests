import random
import test_tabs { BrowserTab, css, open_tab, wait }
import ./by_hand { apart_all_night, coins_between, meetings }
import ./night { Coin, Face, Metal, Night, Step, Uncle }
import ./page_helpers { coin_button, open_parted, scroll_to, try_a_coin, verdict, words }
import ./parting { Parting }
import ./slate_helpers { charted_distances, pixels_to_step }
import ./story { Story }

type Move =
  | press
  | press_again
  | slide
  | drag
  | hint
  | put_back
  | pause
  | reread
  | open_night
  | try_night
  | her_own
  | new_seed
  | same_seed
  | back
  | reload

// What a reader would expect to see, from what they've done in this telling.
data Expected { step: Step = 30, turned: Coin? = none, hints: Int = 0, is_hers: Bool = true }

fn Expected.night(self, parting: Parting) -> Night {
  var faces = parting.night.faces
  if @turned is some(coin) {
    at = (coin.step - 1) * 6 + Int(coin.uncle) * 3 + Int(coin.metal)
    faces[at] = if faces[at] == :heads { Face.tails } else { Face.heads }
  }

  Night { age: :stars, faces }
}

// What's left of it when its address is opened again.
fn Expected.reopened(self) -> Expected {
  Expected { ..self, step: @turned?.step else 30, hints: 0 }
}

fn Expected.press(edit self, tab: BrowserTab, uncle: Uncle, metal: Metal) {
  tab.click(coin_button(uncle, metal))
  coin = Coin { step: @step, uncle, metal }
  @turned = if @turned == coin { none } else { coin }
}

fn Expected.slide(edit self, tab: BrowserTab, to: Step) {
  tab.type("Go back to step", "{to}")
  @step = to
}

fn Expected.drag(edit self, tab: BrowserTab, to: Step) {
  chart = css(".scrubber")
  tab.point_at(chart, pixels_to_step(tab, 50), 40.0)
  tab.pointer_down()
  tab.point_at(chart, pixels_to_step(tab, to), 40.0)
  tab.pointer_up()
  @step = to
}

fn expect_shown(tab: BrowserTab, expected: Expected, parting: Parting) {
  expect tab.value("Go back to step") == "{expected.step}"
  expect tab.count(css(".ring")) == min(expected.hints, 1)

  night = expected.night(parting)
  for uncle in Uncle.all {
    for metal in Metal.all {
      coin = Coin { step: expected.step, uncle, metal }
      button = ".coin.{metal.name}[data-owner={uncle.name}][aria-pressed={expected.turned == coin}]"
      expect tab.texts(css("{button} .disc"))
        == [if night.face(coin) == :heads { "H" } else { "T" }]
      ways = if night.face(coin) == :heads {
        ["north", "east", "up"]
      } else {
        ["south", "west", "down"]
      }

      expect tab.texts(css("{button} small")) == [ways[Int(metal)]]
    }
  }

  said = verdict(tab).replace(".", " ")
  expect said.contains(match expected.turned {
    some(coin) => "{coin.uncle.label}’s {coin.metal.name} at step {coin.step} "
    none => "Slide to a step"
  })

  // Part of the night may still be under the sleeve.
  drawn = charted_distances(tab)
  expect drawn == List.filled_by(drawn.size, time => coins_between(night, time))
  expect said.contains("Mind my sleeve") or drawn.size > (meetings(night).first() else 100)
  expect words(tab, "ending").starts_with("“This is yours,”") == (meetings(night).size > 0)
}

// The first night of the white pile that has a near miss, with its place there and its number.
fn first_offered(story: Story) -> (Int, Parting, Int) {
  nights = story.stars.crowd[..20].map(walk => walk.night)
  parted = nights.filter(night => meetings(night).is_empty())
  at = parted.find_where(night => apart_all_night(night).has(1))
    else panic("none of those can be mended")
  index = nights.find(parted[at]) else panic("that's where it came from")
  (at + 1, Parting.at_last_miss(parted[at]) else panic("that one can be"), index + 1)
}

test "after any run of moves, the night shown is the seed's, but for the one coin shown"
    with test_tabs {
  set_time_limit(300s)
  var rng = random.new(each(1, 2, 3))
  seeds = [1931, 3882]
  partings = seeds.map(seed => Story(seed).parting)
  offered = seeds.map(seed => first_offered(Story(seed)))

  // Every run has every kind of move, and most moves follow a press.
  var moves = List<Move>()
  for move in Move.all { moves.extend([:press, move, :hint]) }
  moves.extend([
    :pause, :pause, :pause, :slide, :drag, :press_again, :new_seed, :try_night, :try_night,
    :her_own,
  ])
  rng.shuffle(edit moves)

  // `history` has what was on the tray when each earlier seed was left.
  var which = 0, history = List<Expected>(), expected = Expected {}
  tab = open_tab("/?seed={seeds[which]}")
  tab.set_frame_rate(2)
  scroll_to(tab, "coin", share: 0.4)
  for move in moves {
    match move {
      :press => expected.press(tab, Uncle.all[rng.below(2)], Metal.all[rng.below(3)])
      :press_again => if expected.turned is some(coin) {
        expected.slide(tab, coin.step)
        expected.press(tab, coin.uncle, coin.metal)
      }
      :slide => expected.slide(tab, rng.between(1, 100))
      :drag => expected.drag(tab, rng.between(1, 100))
      :hint => if tab.is_enabled("Ask for a hint") {
        tab.click("Ask for a hint")
        expected.hints += 1
        puzzle = if expected.is_hers { partings[which] } else { offered[which].1 }
        if expected.hints == 4 { expected.step = puzzle.lucky_coin.step }
      }
      :put_back => if expected.turned.take() is not none { tab.click("Put it back") }
      :pause => wait(3s)
      :reread => scroll_to(tab, "lane-walk")
      :open_night => open_parted(tab, rng.between(1, 4))
      :try_night => {
        open_parted(tab, offered[which].0)
        try_a_coin(tab)
        expected = Expected { is_hers: false }
      }
      :her_own => if not expected.is_hers {
        tab.click("Back to Polly’s night")
        expected = Expected {}
      }
      :new_seed | :same_seed => {
        if move == :new_seed {
          which = 1 - which
          history.push(expected)
        }

        tab.type("Seed", "{seeds[which]}")
        tab.press("enter")
        expected = Expected {}
      }
      :back => {
        earlier = history.pop() else continue
        which = 1 - which
        expected = earlier.reopened()
        while not tab.address().starts_with("/?seed={seeds[which]}") { tab.back() }
      }
      :reload => {
        tab.reload()
        expected = expected.reopened()
      }
    }

    if move is :reread | :open_night | :new_seed | :same_seed | :back | :reload {
      wait(100ms)
      scroll_to(tab, "coin", share: 0.4)
    }

    night_part = if expected.is_hers { "" } else { "&night={offered[which].2}" }
    coin_part = expected.turned.map(coin => "&coin={coin.step}-{coin.uncle.name}-{coin.metal.name}")
    expect tab.address() == "/?seed={seeds[which]}{night_part}{coin_part else ""}"
    expect tab.count(css(".whose")) == Int(not expected.is_hers)
    expect_shown(tab, expected, if expected.is_hers { partings[which] } else { offered[which].1 })
  }
}
