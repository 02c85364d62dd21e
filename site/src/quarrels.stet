// What the uncles say when they meet, and think when they don't. None of it says where they are.
import ./night { Age }

pub data Exchange { otto: Text, ivo: Text }

const in_the_lane = [
  ("Goodnight, Ivo.", "Goodnight, Otto."),
  ("You again! Goodnight.", "Goodnight again."),
  ("Goodnight. Is that my umbrella?", "No. Goodnight."),
  ("It looks very like mine. Goodnight.", "They all do. Goodnight."),
  ("It has an O on the handle. Goodnight.", "That’s a nought. Goodnight."),
  ("Are you following me? Goodnight.", "I’m following the coin. Goodnight."),
  ("I lent it to you at Easter. Goodnight.", "It was dry at Easter. Goodnight."),
  ("Mother saw me lend it. Goodnight.", "Leave Mother out of it. Goodnight."),
  ("I’m not speaking to you. Goodnight.", "So I hear. Goodnight."),
  ("You had my slice of cake, too. Goodnight.", "You were dancing. Goodnight."),
  ("I felt a drop of rain. Goodnight.", "I didn’t. Goodnight."),
  ("One of us could emigrate. Goodnight.", "I’ll help you pack. Goodnight."),
  ("I’ll toss you for it. Goodnight.", "I never gamble. Goodnight."),
  ("My hat brim is wearing out. Goodnight.", "So is my arm. Goodnight."),
  ("Let me just hold it. Goodnight.", "No. Goodnight."),
  ("It was a lovely wedding. Goodnight.", "You cried. Goodnight."),
  ("I had something in my eye. Goodnight.", "So had I. Goodnight."),
  ("Bring it round tomorrow. Goodnight.", "Bring what? Goodnight."),
  ("Sleep badly. Goodnight.", "And you, dear boy. Goodnight."),
]

const in_the_streets = [
  ("Goodnight, Ivo.", "Goodnight, Otto."),
  ("You’ve had it re-covered. Goodnight.", "A man looks after his things. Goodnight."),
  ("You never write. Goodnight.", "Your solicitor writes enough. Goodnight."),
  ("How’s the knee? Goodnight.", "Better for something to lean on. Goodnight."),
  ("We should have lunch. Goodnight.", "We should. Some time. Goodnight."),
]

// When a quarrel has run its course, these come round in turn.
const weary = [
  ("Still you. Goodnight.", "Still me. Goodnight."),
  ("My feet hurt. Goodnight.", "Mine hurt more. Goodnight."),
  ("What were we arguing about? Goodnight.", "Nothing at all. Goodnight."),
  ("I have no more to say. Goodnight.", "You said it beautifully. Goodnight."),
  ("Was that a yawn? Goodnight.", "It was a remark. Goodnight."),
  ("Couldn’t we just nod? Goodnight.", "Mother would know. Goodnight."),
  ("About that umbrella. Goodnight.", "Don’t start. Goodnight."),
  ("And this time I mean it. Goodnight.", "You always do. Goodnight."),
]

// The goodnight at the door is number 0.
pub fn exchange(age: Age, number: Int) -> Exchange {
  (otto, ivo) = match age {
    :lane => lines_from(in_the_lane, number)
    :streets => lines_from(in_the_streets, number)
    :stars => ("Goodnight, Ivo.", "Goodnight, Otto.")
  }

  Exchange { otto, ivo }
}

fn lines_from(quarrel: [(Str, Str)], number: Int) -> (Str, Str) {
  if number < quarrel.size { quarrel[number] } else { weary[(number - quarrel.size) % weary.size] }
}

// However many goodnights there are, none repeats the door's or any of the three before it.
pub proof fn quarrel_never_runs_dry(age: Age, number: Size, earlier: Size) {
  require age != :stars and earlier < number
  require earlier == 0 or number - earlier <= 3

  claim exchange(age, number) != exchange(age, earlier)
}

const alone_in_the_streets = [
  ("This was all fields.", "I should have said, “Takes one to know one.”"),
  ("He’s getting thin.", "That sounded like his cough."),
  ("I hope he hasn’t fallen in the canal.", "One wouldn’t mind bumping into him now."),
]

const alone_among_the_stars = [
  ("He’ll be along in a minute.", "I’ll just hand it over. No speeches."),
  ("My knee has stopped hurting.", "Perhaps a short speech."),
  ("Was that a hat? No, a comet.", "“Otto, I may have been mistaken about Easter.”"),
  ("It was never a very good umbrella.", "It was a very good umbrella."),
  ("I only asked so as to have something to say.", "I only kept it so that he’d ask."),
  ("Ivo?", "Otto?"),
]

const steps_per_thought = 15

// What each thinks to himself, after so many steps without meeting. At first they're still going
// over what was last said.
pub fn thoughts(age: Age, steps_alone: Int) -> Exchange? {
  if steps_alone < steps_per_thought { return none }
  number = steps_alone / steps_per_thought - 1
  (otto, ivo) = match age {
    :lane => ("I believe I’ve lost him.", "Peace at last.")
    :streets => alone_in_the_streets[min(number, alone_in_the_streets.size - 1)]
    :stars => alone_among_the_stars[min(number, alone_among_the_stars.size - 1)]
  }

  Exchange { otto, ivo }
}

test "whatever else they say, they both say goodnight" {
  said = exchange(Age.all[each(0..3)], each(0..=100))
  expect said.otto.contains("Goodnight") and said.ivo.contains("Goodnight")
}
