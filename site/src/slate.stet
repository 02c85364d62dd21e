import ./chalk { slate_box }
import ./cover { Cover }

pub view Slate() {
  <div class="frame">
    <div class="slate" role="img" aria-label="Two uncles lift their hats outside a wedding">
      <svg class="sheet" viewBox={slate_box}><Cover/></svg>
    </div>
  </div>
}
