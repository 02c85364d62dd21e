// Polly's words about the other nights. As in prose.stet, the walks choose the sentences.
import ./night { Age }
import ./prose { goodnights }
import ./tally { Walk }

pub table introduction(age: Age) -> Str {
  :lane    => "That’s the night I like to tell. But the coins might have fallen otherwise, so I toss a thousand other nights, take them as they come, and chalk them in behind. Each yellow speck is a goodnight."
  :streets => "Perhaps that was only luck. I toss another thousand nights to see."
  :stars   => "I don’t care for that ending. So I toss a thousand more nights, looking for a better one."
}

pub fn nights(count: Int) -> Text {
  if count == 1 { "1 night" } else { "{count.with_commas()} nights" }
}

pub fn so_far(walks: [Walk]) -> Text { "They’ve said *{goodnights(tally.total(walks))}* so far." }
