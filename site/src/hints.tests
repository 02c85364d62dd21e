import test_tabs { css, open_tab, wait }
import ./by_hand { coins_between, heads, meetings, tossed, written }
import ./night { Coin, Step, Uncle }
import ./page_helpers { open_story, scroll_to, turn_coin, verdict }
import ./parting { choose }
import ./slate_helpers { points, step_x }

fn hint_for(steps: Str, hint: Hint) -> Text {
  parting = Parting.at_first_miss(written(:stars, steps)) else panic("this night can't be mended")
  hint.words(parting).replace("*", "")
}

test "a hint says which way the uncles missed each other" {
  expect hint_for("HHH/THH", :metal).contains("Ivo was just two paces north of Otto. Only copper")
  expect hint_for("HTH/HHH", :metal).contains("Ivo was just two paces west of Otto. Only silver")
  expect hint_for("HHT/HHH", :metal).contains("Ivo was just two paces below Otto. Only gold")
  expect hint_for("HHT/THH THH/HHH", :metal)
    .starts_with("As it first fell, at step 2 Otto was just two paces above Ivo.")
  expect hint_for("HHT/HHH", :face) == "Any gold of Ivo’s that came up tails will do, up to step 1."
}

fn last_number(words: Str) -> Step {
  digits = words.words().list().filter_map(word => word.replace(".", "").to_int())
  Step.of(digits.last() else 0) else panic("there's no step in those words")
}

test "whatever the coins, each hint's words are true of the slow walk" (seed: Int) {
  set_time_limit(120s)
  nights = tossed(:stars, seed, 30)
  expect_true_hints(choose(nights))
  if Parting.at_last_miss(nights[0]) is some(other) { expect_true_hints(other) }
}

fn expect_true_hints(parting: Parting) {
  night = parting.night
  said = Hint.all.map(hint => hint.words(parting).replace("*", ""))
  near_miss = last_number(said[0])
  expect coins_between(night, near_miss) == 1

  uncle = if said[3].contains("Turn Ivo’s") { Uncle.ivo } else { Uncle.otto }
  metal = Metal.all.first_where(one => said[3].contains(one.name)) else panic("no metal is named")
  answer = Coin { step: last_number(said[3]), uncle, metal }
  expect meetings(night.turned(answer)).has(near_miss)

  (owner, other) = if uncle == :ivo { ("Ivo", Uncle.otto) } else { ("Otto", Uncle.ivo) }
  extra_heads = heads(night, uncle, metal, near_miss) - heads(night, other, metal, near_miss)
  (face, bearings) = match extra_heads {
    1 => ("heads", ["north of", "east of", "above"])
    -1 => ("tails", ["south of", "west of", "below"])
    else => panic("they aren't two paces apart along that axis")
  }

  expect said[1].contains(
    "step {near_miss} {owner} was just two paces {bearings[Int(metal)]} {other.label}. Only {metal.name} "
  )
  expect said[2]
    == "Any {metal.name} of {owner}’s that came up {face} will do, up to step {near_miss}."
}

test "doing what the last hint says reunites them" with test_tabs {
  set_time_limit(180s)
  tab = open_tab("/?seed={each(0, 1923, -40)}")
  tab.set_frame_rate(2)
  scroll_to(tab, "coin", share: 0.4)
  for _ in Hint.all { tab.click("Ask for a hint") }
  expect tab.is_disabled("Ask for a hint")

  said = tab.texts(css(".hint"))[0]
  [_, _, _, _, "Turn", owner, metal, "at", "step", step] =
    said.words().list() else panic("that isn't the answer")
  expect step == "{tab.value("Go back to step")}."
  expect tab.name_of(css(".pointed-at")).starts_with("{owner} {metal}:")
  tab.click(css(".pointed-at"))
  wait(7s)
  expect verdict(tab).contains("bump!")
}

test "the first hint rings the near miss" with test_tabs {
  set_time_limit(120s)
  tab = open_tab("/?seed=1931")
  scroll_to(tab, "coin", share: 0.4)
  expect tab.count(css(".ring")) == 0
  tab.click("Ask for a hint")
  expect tab.has_text(css(".hint"), "they were only one coin apart at step 63.")
  expect tab.attribute(css(".ring"), "cx")?.to_float()?.round() == step_x(63).round()
  expect tab.attribute(css(".ring"), "cy")?.to_float()?.is_near(points(tab, ".distance")[63].y, 0.1)
    == true
}

test "a win puts the hints away, and putting the coin back goes on from the same one"
    with test_tabs {
  set_time_limit(120s)
  tab = open_story()
  scroll_to(tab, "coin", share: 0.4)
  for _ in 0..2 { tab.click("Ask for a hint") }
  turn_coin(tab, Coin { step: 5, uncle: :otto, metal: :copper })
  wait(6s)
  expect verdict(tab).contains("And at step 53, bump!") and tab.count(css(".hint")) == 0
  expect tab.is_disabled("Ask for a hint") and tab.count(css(".ring")) == 1

  tab.click("Put it back")
  expect tab.value("Go back to step") == "5"
  expect tab.has_text(css(".hint"), "at step 53 Ivo was just two paces south of Otto.")
  tab.click("Ask for a hint")
  expect tab.texts(css(".hint"))
    == ["Any copper of Ivo’s that came up tails will do, up to step 53."]
}
