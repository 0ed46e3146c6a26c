// Everything about one test, in a sheet beside the board.
import icons { Icon }
import widgets/dialog
import ../rules/board { Board }
import ../rules/remarks
import ../rules/row { Row }
import ../rules/submission { Submission }
import ../state/pipeline
import ../state/saved
import ../state/selection
import ../state/workspace
import ./badges { StatusBadge }
import ./contents { ExpectedAnswer, Input }
import ./sketch { Sketch }
import ./suggestions { Suggestions }
import ./verdicts { Verdicts }

pub view Inspector(board: Board, row: Row) {
  var name = row.submission.name

  // The board can be a minute behind, so what the coach edits comes from the workspace.
  live sent = saved.find(row.submission.id) else copy row.submission
  live is_checked = @sent.input == row.submission.input
  live standing = @sent.standing(if @is_checked { row.report.wording() } else { none })

  fn remove() {
    workspace.remove_tests([row.submission.id])
    selection.close()
  }

  <dialog.Sheet
    side={:right}
    class="inspector"
    aria-label="Test {row.submission.name}"
    on.close={selection.close()}
  >
    <div class="body" aria-busy={not pipeline.is_current}>
      <header class="dialog-top">
        <input
          aria-label="Name"
          value={edit @name}
          on.input={workspace.rename(row.submission.id, value)}
        />
        <button class="ghost" on.click={remove()}><Icon name={icons.trash_2}/>"Remove"</button>
        <button class="ghost icon" aria-label="Close" autofocus on.click={selection.close()}>
          <Icon name={icons.x}/>
        </button>
      </header>
      <SampleBox sent={@sent}/>
      if @is_checked {
        <p class="remark">
          <StatusBadge status={row.status()}/> <span>{remarks.about(board, row)}</span>
        </p>
        <Suggestions row={row}/>
      } else {
        <p class="remark">"Not checked yet."</p>
      }
      <div class="pair">
        <Input
          sent={@sent}
          standing={@standing}
          finding={if @is_checked { row.report.finding } else { none }}
        />
        if @is_checked and row.report.checked()?.picture is some(picture) {
          <figure>
            <Sketch picture={picture} is_large={true}/><figcaption>{picture.caption}</figcaption>
          </figure>
        }
      </div>
      <ExpectedAnswer sent={@sent} standing={@standing}/>
      if @is_checked and row.report.checked() is some(checked) {
        <Verdicts board={board} row={row} checked={checked}/>
      }
    </div>
  </dialog.Sheet>
}

pub view SampleBox(sent: Submission) {
  <div class="sample">
    <label>
      <input
        type="checkbox"
        aria-describedby="about-samples"
        checked={sent.is_sample}
        on.change={workspace.set_sample(sent.id, checked)}
      />
      "Sample"
    </label>
    <small id="about-samples" class="muted">"Samples go in group 0, and earn no points."</small>
  </div>
}
