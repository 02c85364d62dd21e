import ./ages_chart { AgesChart }
import ./chalk { slate_box }
import ./chapter_picture { ChapterPicture }
import ./coin_picture { CoinPicture }
import ./cover { Cover }
import ./ending { Ending }
import ./frontispiece { Frontispiece }
import ./heading { Heading }
import ./legend { Legend }
import ./prose
import ./puzzle
import ./reading
import ./script { Beat }

pub view Slate() {
  <div class="frame">
    <div class="slate" role="img" aria-label={describe(reading.beat)}>
      match reading.beat {
        :cover => <svg class="sheet" viewBox={slate_box}><Cover/></svg>
        :chapter(age, :setting) => <svg key={age} class="sheet" viewBox={slate_box}>
          <Heading title={prose.title(age).lower_ascii()} count=""/>
          <Frontispiece age={age}/>
          <Legend age={age}/>
        </svg>
        :chapter(age, part) => <ChapterPicture key={age} age={age} part={part}/>
        :ages => <svg class="sheet" viewBox={slate_box}><AgesChart/></svg>
        :offer | :coin => <CoinPicture/>
        :ending | :colophon => <svg class="sheet" viewBox={slate_box}>
          <Ending is_reunited={puzzle.reunion is not none}/>
        </svg>
      }
    </div>
  </div>
}

// The passage beside each picture gives its numbers, so this only says what sort of picture it is.
fn describe(beat: Beat) -> Text {
  match beat {
    :cover => "Two uncles lift their hats outside a wedding"
    :chapter(age, :setting) => "{prose.title(age)}: the uncles toss their coins, back to back"
    :chapter(age, :walk | :dawn) => "{prose.title(age)}: the uncles’ paths, and their score"
    :chapter(age, :piles(:longest_gap)) => "{prose.title(age)}: a haze of other nights, over piles of dots, white if they never met and yellow if they did"
    :chapter(age, _) => "{prose.title(age)}: a haze of other nights, over piles of dots"
    :ages => "A chart of the pairs in each age who haven’t yet met again"
    :offer | :coin => "The night to be mended, over a chart of how far apart the uncles are"
    :ending | :colophon if puzzle.reunion is none => "Two old men on separate clouds"
    :ending | :colophon => "Two old men share an umbrella, in a shower of stars"
  }
}
