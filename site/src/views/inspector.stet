// Everything about one test, in a sheet beside the board.
import icons { Icon }
import widgets/dialog
import ../pipeline
import ../rules/board { Board, Row }
import ../selection
import ./badges { StatusBadge }
import ./contents { Input }
import ./suggestions { Suggestions }
import ./verdicts { Verdicts }

pub view Inspector(board: Board, row: Row) {
  <dialog.Sheet
    side={:right}
    class="inspector"
    aria-label="Test {row.submission.name}"
    on.close={selection.close()}
  >
    <div class="body" aria-busy={not pipeline.is_current}>
      <header class="dialog-top">
        <h2>{row.submission.name}</h2>
        <button class="ghost icon" aria-label="Close" autofocus on.click={selection.close()}>
          <Icon name={icons.x}/>
        </button>
      </header>
      <p class="remark"><StatusBadge status={row.status()}/> <span>{board.remark_on(row)}</span></p>
      <Suggestions row={row}/>
      <Input row={row}/>
      if row.report.checked() is some(checked) {
        <Verdicts board={board} row={row} checked={checked}/>
      }
    </div>
  </dialog.Sheet>
}
