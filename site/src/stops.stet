// Where the buttons beside a walk lead: the door, each goodnight, and dawn.
import ./night { Time, are_together, dawn }
import ./tally { Walk }

pub fn next_stop(walk: Walk, time: Time) -> Time {
  claim result > time or result == time == dawn
  claim result == dawn or are_together(walk.night, result)
  claim every step in time + 1..result { not are_together(walk.night, step) }

  walk.goodnights.first_where(step => step > time) else dawn
}

pub fn previous_stop(walk: Walk, time: Time) -> Time {
  claim result < time or result == time == 0
  claim result == 0 or are_together(walk.night, result)
  claim every step in result + 1..time { not are_together(walk.night, step) }

  walk.goodnights.last_where(step => step < time) else 0
}

// The steps that a reader is shown, who starts at `time` and presses Next until it does nothing.
spec fn going_on(walk: Walk, time: Time) -> [Int] {
  decreases dawn - time

  if time == dawn { [time] } else { [time] + going_on(walk, next_stop(walk, time)) }
}

spec fn going_back(walk: Walk, time: Time) -> [Int] {
  decreases time

  if time == 0 { [time] } else { [time] + going_back(walk, previous_stop(walk, time)) }
}

// From the door, that's every goodnight of the night, once each and in order.
pub proof fn next_misses_no_goodnight(walk: Walk, time: Time) {
  spec shown = going_on(walk, time)

  claim every step in walk.goodnights { step < time or shown.has(step) }
  claim shown[0] == time and every i in 1..shown.size { shown[i - 1] < shown[i] }

  decreases dawn - time

  if time < dawn { next_misses_no_goodnight(walk, next_stop(walk, time)) }
}

// From dawn, that's all of them in reverse.
pub proof fn previous_misses_no_goodnight(walk: Walk, time: Time) {
  spec shown = going_back(walk, time)

  claim every step in walk.goodnights { step > time or shown.has(step) }
  claim shown[0] == time and every i in 1..shown.size { shown[i - 1] > shown[i] }

  decreases time

  if time > 0 {
    previous_misses_no_goodnight(walk, previous_stop(walk, time))
  }
}
