// What the uncles say when they meet. None of it depends on when or where they do.
import ./night { Age }

pub data Exchange { otto: Text, ivo: Text }

const in_the_lane = [
  ("Goodnight, Ivo.", "Goodnight, Otto."),
  ("You again! Goodnight.", "Goodnight again."),
  ("Goodnight. Is that my umbrella?", "No. Goodnight."),
  ("It looks very like mine. Goodnight.", "They all do. Goodnight."),
  ("It has an O on the handle. Goodnight.", "That’s a nought. Goodnight."),
  ("Are you following me? Goodnight.", "I’m following the coin. Goodnight."),
  ("I lent it to you at Easter. Goodnight.", "It was dry at Easter. Goodnight."),
  ("Mother saw me lend it. Goodnight.", "Leave Mother out of it. Goodnight."),
  ("I’m not speaking to you. Goodnight.", "So I hear. Goodnight."),
  ("You had my slice of cake, too. Goodnight.", "You were dancing. Goodnight."),
  ("I felt a drop of rain. Goodnight.", "I didn’t. Goodnight."),
  ("One of us could emigrate. Goodnight.", "I’ll help you pack. Goodnight."),
  ("I’ll toss you for it. Goodnight.", "I never gamble. Goodnight."),
  ("My hat brim is wearing out. Goodnight.", "So is my arm. Goodnight."),
  ("Let me just hold it. Goodnight.", "No. Goodnight."),
  ("It was a lovely wedding. Goodnight.", "You cried. Goodnight."),
  ("I had something in my eye. Goodnight.", "So had I. Goodnight."),
  ("Bring it round tomorrow. Goodnight.", "Bring what? Goodnight."),
  ("Sleep badly. Goodnight.", "And you, dear boy. Goodnight."),
]

const in_the_streets = [
  ("Goodnight, Ivo.", "Goodnight, Otto."),
  ("You’ve had it re-covered. Goodnight.", "A man looks after his things. Goodnight."),
  ("You never write. Goodnight.", "Your solicitor writes enough. Goodnight."),
  ("How’s the knee? Goodnight.", "Better for something to lean on. Goodnight."),
  ("We should have lunch. Goodnight.", "We should. Some time. Goodnight."),
]

// The goodnight at the door is number 0. If they run out of things to say, they're just polite.
pub fn exchange(age: Age, number: Int) -> Exchange {
  scripted = match age {
    :lane => in_the_lane.get(number)
    :streets => in_the_streets.get(number)
    :stars => none
  }

  (otto, ivo) = scripted else ("Goodnight, Ivo.", "Goodnight, Otto.")
  Exchange { otto, ivo }
}

test "whatever else they say, they both say goodnight" {
  said = exchange(Age.all[each(0..3)], each(0..25))
  expect said.otto.contains("Goodnight") and said.ivo.contains("Goodnight")
}
