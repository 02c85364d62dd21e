// Who has the umbrella.
import ./night { Time, Uncle, are_together }
import ./tally { Walk }

// Ivo leaves every wedding with it. Among the stars, he has promised to give it back when they next
// meet.
pub fn holder(walk: Walk, time: Time) -> Uncle {
  claim (result == :otto)
    == (walk.night.age == :stars and any step in 1..=time { are_together(walk.night, step) })

  if walk.night.age == :stars and walk.said_by(time) > 0 { :otto } else { :ivo }
}
