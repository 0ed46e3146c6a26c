import icons { Icon }
import site
import uploads
import widgets/dialog
import widgets/toasts
import ./rules/matching { Match }
import ./rules/submission { Submission }
import ./rules/undo
import ./state/pipeline
import ./state/saved
import ./state/selection
import ./state/workspace
import ./views/adding
import ./views/answering
import ./views/contents
import ./views/description { Description }
import ./views/exporting { ExportButton }
import ./views/inspector { Inspector, SampleBox }
import ./views/results { Results }
import ./views/starting { StartMenu }
import ./views/suggestions

const config = site.Config { base: "./" }

// A repair is applied only by its Approve button.
claim never uses Submission.approve except [suggestions.ApproveButton]

// Nor can its text get in another way. An input is otherwise only typed, pasted or dropped, or put
// back as it was by Restore or Undo.
claim never uses Submission.rewrite except [contents.InputEditor]
claim never uses Submission.new except [adding.add_pasted, adding.add_files, workspace.start]
claim never uses Submission.restore except [workspace.restore]
claim never uses Submission.rolled_back_to except [undo.of_restore, undo.of_answers]
claim never uses undo.of_restore except [workspace.restore]
claim never uses undo.of_answers except [workspace.apply_answers]

// Only the coach can say that an answer is right for a changed input.
claim never uses Submission.give_answer except [contents.ExpectedAnswer]

// The solution's word comes in only by the Apply button of Add answers.
claim never uses Submission.take_answer except [Match.applied_to]
claim never uses Submission.confirm except [Match.applied_to]
claim never uses Match.applied_to except [answering.apply]

// Only its tick box makes an input a sample or not. Removing a test hands the tick to a copy.
claim never uses Submission.set_sample except [SampleBox, workspace.remove_tests]

// Nothing is downloaded but a package that bundle.stet has made, and only by the export dialog.
claim never uses Files.download except [exporting.save]
claim never uses exporting.save except [exporting.ExportDialog]

view Page() {
  <uploads.DropZone
    class="app"
    on.files={if answering.is_open { answering.add_files(value) } else { adding.add_files(value) }}
  >
    <header class="top">
      <h1><Icon name={icons.funnel}/>"Sito"</h1>
      <p class="muted">
        "Paste your students’ tests, approve the repairs, and export them sorted into subtasks."
      </p>
      <div class="row end">
        <StartMenu/>
        <button on.click={adding.open()}><Icon name={icons.clipboard_paste}/>"Add tests"</button>
        <button on.click={answering.open()}><Icon name={icons.file_check}/>"Add answers"</button>
        <ExportButton/>
      </div>
    </header>
    if saved.has_description { <Description/> } else { <aside></aside> }
    <Results/>
    if pipeline.latest is some(board)
        and selection.test_id is some(id)
        and board.row(id) is some(row) {
      <Inspector key={id} board={board} row={row}/>
    }
    if adding.is_open { <adding.AddDialog/> }
    if answering.is_open { <answering.AnswersDialog/> }
    <dialog.ConfirmDialog/>
    <toasts.ToastList/>
  </uploads.DropZone>
}
