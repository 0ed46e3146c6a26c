import icons { Icon }
import site
import uploads
import widgets/dialog
import widgets/toasts
import ./pipeline
import ./selection
import ./views/adding
import ./views/description { Description }
import ./views/exporting { ExportButton }
import ./views/inspector { Inspector }
import ./views/results { Results }
import ./views/starting { StartMenu }

const config = site.Config { base: "./" }

view Page() {
  <uploads.DropZone class="app" on.files={adding.add_files(value)}>
    <header class="top">
      <h1><Icon name={icons.funnel}/>"Sito"</h1>
      <p class="muted">
        "Paste your students’ tests, approve the repairs, and export them sorted into subtasks."
      </p>
      <div class="row end">
        <StartMenu/>
        <button on.click={adding.open()}><Icon name={icons.clipboard_paste}/>"Add tests"</button>
        <ExportButton/>
      </div>
    </header>
    <Description/>
    <Results/>
    if pipeline.latest is some(board)
        and selection.test_id is some(id)
        and board.row(id) is some(row) {
      <Inspector key={id} board={board} row={row}/>
    }
    if adding.is_open { <adding.AddDialog/> }
    <dialog.ConfirmDialog/>
    <toasts.ToastList/>
  </uploads.DropZone>
}
