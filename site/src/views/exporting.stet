// Says what the package will hold and what it will lack, and downloads it.
import icons { Icon }
import worker
import widgets/dialog
import widgets/toasts
import ../rules/board { Board }
import ../rules/bundle { Package }
import ../rules/warnings
import ../state/pipeline
import ./badges { Numeral, SamplesNumeral }

var is_open = false

// A board that's behind the workspace would give a package that the coach didn't ask for.
live is_ready = pipeline.is_current and (pipeline.latest?.count(:sorted) else 0) > 0

fn save(package: Package) {
  Files.download(Files.from_bytes(package.name, "application/zip", package.bytes))
}

pub view ExportButton() {
  <button class="primary" disabled={not @is_ready} on.click={@is_open = true}>
    <Icon name={icons.package}/>"Export"
  </button>
  if @is_open and pipeline.latest is some(board) { <ExportDialog board={board}/> }
}

view ExportDialog(board: Board) {
  live name = "{board.problem.file_prefix()}.zip"
  live samples = board.rows_in(:samples).filter_map(row => copy row.file)

  // What was listed when Download was last pressed, until that export is over.
  var requested: Board? = none

  // A view's task stops when the view goes, so no export outlasts its dialog.
  task download {
    restart on @requested

    listed = copy @requested else return
    archive = await worker.run(() => bundle.archive(listed)) else bundle.archive(listed)
    match archive {
      :ready(package) => {
        save(package)
        @is_open = false
      }
      :rejected(culprit) => toasts.show(
        "Nothing was exported, as {culprit} failed its last check.",
        kind: :error,
        duration: 0s,
      )
      :too_large =>
        toasts.show("There’s too much here for one ZIP file.", kind: :error, duration: 0s)
    }

    @requested = none
  }

  <dialog.Dialog class="roomy" aria-label="Exporting" on.close={@is_open = false}>
    <form on.submit={@requested = board}>
      <h2>"Export {board.count(:sorted).with_noun("test", "tests")}"</h2>
      <p class="muted">
        "{@name} has the inputs in in/, the answers in out/, the points in config.yml and a report. "
        "Each input is checked against its group’s limits once more as it’s written."
      </p>
      <ul class="contents">
        if not @samples.is_empty() {
          <li><SamplesNumeral/> <span>{@samples.join(" ")}</span></li>
        }
        for index, subtask in board.problem.subtasks {
          files = board.rows_in(:subtask(index)).filter_map(row => copy row.file)
          <li>
            <Numeral subtask={index}/> <span>
              if files.is_empty() { "no tests" } else { {files.join(" ")} }
            </span>
          </li>
        }
      </ul>
      <ul class="warnings">
        for warning in warnings.about(board) {
          <li><Icon name={icons.triangle_alert}/><span>{warning}</span></li>
        }
      </ul>
      <footer>
        <button type="button" class="ghost end" on.click={@is_open = false}>"Cancel"</button>
        <button class="primary" disabled={not @is_ready} aria-busy={@requested is not none}>
          <Icon name={icons.download}/>"Download {@name}"
        </button>
      </footer>
    </form>
  </dialog.Dialog>
}
