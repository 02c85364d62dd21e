// What a reader is told beside a chart of piles.
import ./heaps { Measure }
import ./night { Age }
import ./night_prose
import ./opening
import ./paragraphs { Paragraph }
import ./reading
import ./script { Bookmark, report_id }

pub view Report(age: Age, measure: Measure) {
  // An age's two reports change together, and a screen reader should hear only one.
  live is_being_read = reading.beat == Bookmark.at_chart(age, measure).beat
  live text = news(age, measure)

  <div class="room-to-report">
    <div id={report_id(age, measure)} class="report">
      <Paragraph role="status" aria-live={if @is_being_read { "polite" } else { "off" }} text={@text}/>
    </div>
  </div>
}

fn news(age: Age, measure: Measure) -> Text {
  chapter = reading.tale.chapter(age)
  match opening.choice(age) {
    :night(index) => night_prose.opened(measure, chapter, index)
    :empty_pile(chart, pile) if chart == measure =>
      "{night_prose.empty_pile(measure, age, pile)} {night_prose.her_own(measure, chapter)}"
    else => night_prose.her_own(measure, chapter)
  }
}
