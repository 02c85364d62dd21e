// Links to the chapters, which lie by the slate like sticks of chalk.
import ./night { Age }
import ./prose
import ./reading
import ./script { Beat }

pub view Contents() {
  <nav aria-label="Chapters">
    for age in Age.all {
      <Link beat={:chapter(age, :setting)} label={prose.title(age)}/>
    }
    <Link beat={:offer} label="One coin"/>
  </nav>
}

view Link(beat: Beat, label: Str) {
  <a href="#{beat.id()}" aria-current={if opening_of(reading.beat) == beat { "step" }}>
    {label}
  </a>
}

fn opening_of(beat: Beat) -> Beat {
  match beat {
    :cover => :cover
    :chapter(age, _) => :chapter(age, :setting)
    :ages => :chapter(:stars, :setting)
    :offer | :coin | :ending | :colophon => :offer
  }
}
