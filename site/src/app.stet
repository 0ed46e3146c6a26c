import icons { Icon }
import site
import widgets/toasts
import ./pipeline
import ./views/description { Description }
import ./views/lanes { Lanes }
import ./views/stages { Stages }

const config = site.Config { base: "./" }

view Page() {
  <div class="app">
    <header class="top">
      <h1><Icon name={icons.funnel}/>"Sito"</h1>
      <p class="muted wide-only">"Contest tests, sorted and repaired"</p>
    </header>
    <Description/>
    <Results/>
    <toasts.ToastList/>
  </div>
}

view Results() {
  live has_flaws = not pipeline.flaws.is_empty()

  <main>
    if @has_flaws {
      <p class="alert warning">
        "Sorting is paused until the task’s description can be understood."
      </p>
    }
    if pipeline.latest is some(board) {
      <div class="results" class.behind={not pipeline.is_current} inert={@has_flaws}>
        <Stages board={board}/>
        <Lanes board={board}/>
      </div>
    }
  </main>
}
