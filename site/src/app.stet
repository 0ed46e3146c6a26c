import icons { Icon }
import site
import uploads
import widgets/dialog
import widgets/toasts
import ./pipeline
import ./selection
import ./views/adding
import ./views/attention { Attention }
import ./views/description { Description }
import ./views/exporting { ExportButton }
import ./views/inspector { Inspector }
import ./views/lanes { GeneralLimits, Lanes }
import ./views/stages { Stages }
import ./views/starting { StartMenu }
import ./workspace

const config = site.Config { base: "./" }

view Page() {
  <uploads.DropZone class="app" on.files={adding.add_files(value)}>
    <header class="top">
      <h1><Icon name={icons.funnel}/>"Sito"</h1>
      <p class="muted wide-only">"Contest tests, sorted and repaired"</p>
      <div class="row end">
        <StartMenu/>
        <button on.click={adding.open()}><Icon name={icons.clipboard_paste}/>"Add tests"</button>
        <ExportButton/>
      </div>
    </header>
    <Description/>
    <Results/>
    if pipeline.latest is some(board)
        and selection.test_id is some(id)
        and board.row(id) is some(row) {
      <Inspector key={id} board={board} row={row}/>
    }
    if adding.is_open { <adding.AddDialog/> }
    <dialog.ConfirmDialog/>
    <toasts.ToastList/>
  </uploads.DropZone>
}

view Results() {
  live has_flaws = not pipeline.flaws.is_empty()

  <main>
    if @has_flaws {
      <p class="alert warning">
        "Sorting is paused until the task’s description can be understood."
      </p>
    }
    if workspace.submissions.is_empty() and not workspace.is_loading {
      <NoTests/>
    } else if pipeline.latest is some(board) {
      <div class="results" class.behind={not pipeline.is_current} inert={@has_flaws}>
        <Stages board={board}/>
        <Attention board={board}/>
        <Lanes board={board}/>
        <GeneralLimits board={board}/>
      </div>
    }
  </main>
}

view NoTests() {
  <div class="empty">
    <Icon name={icons.inbox}/>
    <h2>"No tests yet"</h2>
    <p>
      "Describe the task, and then paste your students’ tests or drop their files on this page."
    </p>
    <button class="primary" on.click={adding.open()}>"Paste the first ones"</button>
  </div>
}
