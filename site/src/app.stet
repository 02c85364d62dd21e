import ./contents { Contents }
import ./passages { Passage }
import ./script { beats }
import ./slate { Slate }

view Page() {
  <main class="dark">
    <div class="easel"><Slate/><Contents/></div>
    <article>
      for beat in beats key beat.id() { <Passage beat={beat}/> }
    </article>
    <div id="reading-line"></div>
  </main>
}
