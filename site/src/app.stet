import icons { Icon }
import site
import ./pipeline
import ./views/lanes { Lanes }
import ./views/stages { Stages }

const config = site.Config { base: "./" }

view Page() {
  <div class="app">
    <header class="top">
      <h1><Icon name={icons.funnel}/>"Sito"</h1>
      <p class="muted">"Contest tests, sorted and repaired"</p>
    </header>
    <main>
      if pipeline.latest is some(board) {
        <Stages board={board}/>
        <Lanes board={board}/>
      }
    </main>
  </div>
}
