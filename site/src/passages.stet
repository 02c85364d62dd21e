// The column of words that scrolls past the slate.
import ./coin_prose
import ./colophon { Colophon }
import ./crowd_prose
import ./focus
import ./night { Age, Time }
import ./paragraphs { Paragraph, Paragraphs }
import ./picker { Picker, Report }
import ./pinned_bar { BarButton, PinnedBar }
import ./prose
import ./puzzle
import ./quarrels
import ./reading
import ./script { Beat, Bookmark, Part }
import ./stops { next_stop, previous_stop }
import ./telling
import ./tray { Tray }

pub view Passage(beat: Beat) {
  <section
    id={beat.id()}
    class.long={beat is :chapter(_, :walk | :crowd) | :coin}
    class.piled={beat is :chapter(_, :piles(_))}
    class.numbered={beat == :coin and puzzle.crowd_index is not none}
    class.current={reading.beat == beat}
    tabindex={if beat is :cover | :coin { "-1" }}
    aria-label={if beat == :coin { coin_prose.tray_name(puzzle.crowd_index) }}
    on.keyup={
      if event.key == "Tab" and not event.ctrl and not event.alt { focus.bring_into_sight(beat) }
    }
  >
    <div class="words">
      match beat {
        :cover => <Opening/>
        :chapter(age, part) => <ChapterPart age={age} part={part}/>
        :ages => <Paragraphs texts={crowd_prose.ages(telling.tale)}/>
        :offer => {
          <hgroup><p>"And yet"</p><h2>"One coin"</h2></hgroup>
          <Paragraphs texts={coin_prose.offer(puzzle.crowd_index)}/>
        }
        :coin => <Tray/>
        :ending => <LastWords/>
        :colophon => {
          <h2>"Again!"</h2>
          <Colophon key={telling.seed}/>
        }
      }
    </div>
    if beat is :chapter(age, :walk) and age != :stars { <StopButtons age={age}/> }
    if beat is :chapter(age, :piles(measure)) { <Picker age={age} measure={measure}/> }
  </section>
}

view Opening() {
  <h1>"Goodnight Again, Uncle"</h1>
  <Paragraphs texts={prose.opening}/>
  <p class="aside">{prose.how_to_read}</p>
}

view ChapterPart(age: Age, part: Part) {
  chapter = telling.tale.chapter(age)

  match part {
    :setting => {
      <hgroup><p>{prose.time_of_life(age)}</p><h2>{prose.title(age)}</h2></hgroup>
      <Paragraphs texts={prose.setting(age)}/>
    }
    :walk => <Commentary age={age}/>
    :dawn => <Paragraphs texts={prose.at_dawn(chapter.told)}/>
    :crowd => <CrowdCommentary age={age}/>
    :piles(measure) => {
      <Paragraphs texts={crowd_prose.beside_piles(telling.tale, age, measure)}/>
      <Report age={age} measure={measure}/>
    }
  }
}

view Commentary(age: Age) {
  live time = reading.bookmark.time(age)

  walk = telling.tale.chapter(age).told

  <h3>
    if @time == 0 { "Ready" } else { "Step {@time}" }
  </h3>
  <Paragraph class="score" text={prose.so_far(walk, @time)}/>
  if quarrels.thoughts(age, @time - (walk.last_met(@time) else 0)) is some(thought) {
    <Voices caption="Each to himself" otto={thought.otto} ivo={thought.ivo}/>
  } else {
    said = quarrels.exchange(age, walk.said_by(@time))
    <Voices caption="Their latest words" otto="“{said.otto}”" ivo="“{said.ivo}”"/>
  }
  if age == :stars { <p class="aside">{prose.crossings}</p> }
}

view StopButtons(age: Age) {
  live walk = telling.tale.chapter(age).told
  live time = reading.bookmark.time(age)
  live previous = previous_stop(@walk, @time)
  live next = next_stop(@walk, @time)

  fn go_to(stop: Time) { reading.go_to(Bookmark.at(age, stop)) }

  <PinnedBar class="stops" aria-label={prose.title(age)}>
    <BarButton
      label="Previous goodnight"
      is_available={@previous != @time}
      on.press={go_to(@previous)}
    />
    <BarButton label="Next goodnight" is_available={@next != @time} on.press={go_to(@next)}/>
  </PinnedBar>
}

view Voices(caption: Str, otto: Str, ivo: Str) {
  <blockquote>
    <small class="caption">{caption}</small>
    <p class="otto"><small>"Otto "</small>{otto}</p>
    <p class="ivo"><small>"Ivo "</small>{ivo}</p>
  </blockquote>
}

view CrowdCommentary(age: Age) {
  live count = reading.bookmark.nights(age)

  <Paragraph text={crowd_prose.introduction(age)}/>
  <h3>{crowd_prose.nights(@count)}</h3>
  <Paragraph class="score" text={crowd_prose.so_far(telling.tale.chapter(age).crowd[..@count])}/>
}

view LastWords() {
  if puzzle.reunion is some(step) {
    <Paragraphs texts={coin_prose.reunited(puzzle.parting, step, puzzle.crowd_index)}/>
  } else {
    <Paragraphs texts={coin_prose.still_apart(puzzle.parting, puzzle.turned, puzzle.crowd_index)}/>
    <p><a href="#{Beat.coin.id()}">"Back to the coins"</a></p>
  }
}
