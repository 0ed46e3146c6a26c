// What the page and the package's report say has become of a test.
import ./board { Board }
import ./row { Row }

pub fn about(board: Board, row: Row) -> Text {
  if board.kept_for(row) is some(kept) {
    warning = if row.disagrees_with(kept) { " Their answers disagree!" } else { "" }
    sample = if kept.fate == :placed(:samples) { "the sample " } else { "" }
    return "The same as {sample}{kept.submission.name}, once tidied.{warning}"
  }

  file = row.file else return why_left_out(row)
  remark = match row.standing() {
    :given | :confirmed => "Will be exported as {file}, with its answer."
    :stale => "Will be exported as {file}, but without its answer, which was for other values."
    :missing => "Will be exported as {file}. It has no answer."
  }

  ticked = stood_in_for(board, row) else return remark
  "{remark} It’s a sample because its copy {ticked.submission.name} is ticked."
}

fn why_left_out(row: Row) -> Text {
  match row.report.finding {
    :unreadable(line, message) => "Line {line}: {message}"
    :checked(checked) => {
      broken = checked.general.first_where(verdict => verdict.breach is not none)
        else return "It keeps the general limits, but not those of any subtask."

      "Breaks “{broken.limit}”: {broken.breach else ""}."
    }
  }
}

// The ticked copy that a test is exported in place of, if it isn't ticked itself.
fn stood_in_for(board: Board, row: Row) -> read Row? {
  if row.fate != :placed(:samples) or row.submission.is_sample { return none }
  board.rows.first_where(it => it.submission.is_sample and board.kept_for(it)?.file == row.file)
}
