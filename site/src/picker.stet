// What a reader is told beside a chart of piles, and the controls for going through its nights.
import ./crowd_prose
import ./mending
import ./night { Age }
import ./night_prose
import ./opening { Choice }
import ./paragraphs { Paragraph }
import ./parting { is_mendable }
import ./piles { Measure, pile_sizes }
import ./pinned_bar { BarButton, PinnedBar }
import ./prose
import ./ranking { rank }
import ./reading
import ./showing { offer_id, report_id }
import ./telling

pub view Report(age: Age, measure: Measure) {
  live text = news(age, measure)
  live offered = match opening.open_night(age) {
    some(index) if is_mendable(telling.tale.chapter(age).crowd[index]) => some(index)
    else => none
  }

  // An age's two reports change together, and a screen reader should hear only one.
  <div class="room-to-report" class.roomier={age == :stars}>
    <div id={report_id(age, measure)} class="report">
      <Paragraph
        role="status"
        aria-live={if is_being_read(age, measure) { "polite" } else { "off" }}
        text={@text}
      />
      if @offered is some(index) {
        <button id={offer_id(measure)} class="primary" on.click={mending.try_night(index)}>
          "Try a coin on this night"
        </button>
      }
    </div>
  </div>
}

fn news(age: Age, measure: Measure) -> Text {
  chapter = telling.tale.chapter(age)
  match opening.choice(age) {
    :night(index) => night_prose.opened(measure, chapter, index)
    :empty_pile(piled_by, pile) if piled_by == measure =>
      "{night_prose.empty_pile(measure, age, pile)} {night_prose.her_own(measure, chapter)}"
    else => night_prose.her_own(measure, chapter)
  }
}

pub view Picker(age: Age, measure: Measure) {
  live sizes = pile_sizes(measure, age, telling.tale.chapter(age).crowd)
  live here =
    opening.open_night(age).map(index => rank(measure, telling.tale.chapter(age).crowd, index))
  live chosen: Int? = match opening.choice(age) {
    :empty_pile(piled_by, pile) if piled_by == measure => pile
    else => @here?.pile
  }

  fn pick(pile: Int?) {
    match pile {
      some(picked) => opening.choose_pile(age, measure, picked)
      none => choose(:nothing)
    }
  }

  fn open(neighbor: Int?) {
    if neighbor is some(index) { choose(:night(index)) }
  }

  fn choose(choice: Choice) { opening.choose(age, measure, choice) }

  <PinnedBar class="picker" aria-label={prose.title(age)}>
    <select
      aria-label={
        if measure == :goodnights { "Pile, by goodnights" } else { "Pile, by longest gap" }
      }
      value={@chosen}
      on.change={pick(value)}
    >
      <option value="">"Choose a pile"</option>
      for pile, size in @sizes key pile {
        count = if size == 0 { "empty" } else { crowd_prose.nights(size) }
        <option value={pile}>"{piles.label(measure, age, pile)} ({count})"</option>
      }
    </select>
    <BarButton
      label="Previous night"
      is_available={@here?.previous is not none}
      on.press={open(@here?.previous)}
    />
    <BarButton
      label="Next night"
      is_available={@here?.next is not none}
      on.press={open(@here?.next)}
    />
    <BarButton
      label="Close this night"
      is_available={@here is not none}
      on.press={choose(:nothing)}
    />
  </PinnedBar>
}

fn is_being_read(age: Age, measure: Measure) -> Bool {
  reading.beat == :chapter(age, :piles(measure))
}
