// Which limits a test satisfies, and the choice of its subtask.
import icons { Icon }
import ../rules/board { Board }
import ../rules/report { Checked, Verdict }
import ../rules/row { Row }
import ../state/workspace
import ./badges { Numeral }

pub view Verdicts(board: Board, row: Row, checked: Checked) {
  live fits = checked.fitting_subtasks()

  // Choosing the first subtask that fits is the same as leaving it to the sorter.
  fn move_to(subtask: Size, id: Int) {
    workspace.move(row.submission.id, if @fits.first() == subtask { none } else { id })
  }

  <section aria-label="Limits">
    <h3>"Limits"</h3>
    <div class="group">
      <span class="title">"Every test"</span><Chips verdicts={checked.general}/>
    </div>
    for index, subtask in board.problem.subtasks {
      <div class="group" class.here={row.fate == :placed(:subtask(index))}>
        <span class="title"><Numeral subtask={index}/> {subtask.name}</span>
        <Chips verdicts={checked.subtasks[index]}/>
        if row.fate == :placed(:subtask(index)) {
          <span class="badge primary">
            if @fits.first() == index { "It’s here" } else { "Moved here" }
          </span>
        } else if row.fate is :placed(:subtask(_)) and @fits.has(index) {
          <button
            class="small"
            aria-label="Move to subtask {index + 1}"
            on.click={move_to(index, subtask.id)}
          >
            "Move here"
          </button>
        }
      </div>
    }
  </section>
}

view Chips(verdicts: List<Verdict>) {
  <ul>
    for index, verdict in verdicts key index {
      <li class.broken={verdict.breach is not none}>
        <Icon name={if verdict.breach is none { icons.check } else { icons.x }}/>
        <span class="limit">{verdict.limit}</span>
        if verdict.breach is some(breach) {
          <span class="breach">
            if verdict.line is some(line) { "{breach}, on line {line}" } else { {breach} }
          </span>
        }
      </li>
    }
    if verdicts.is_empty() { <li class="muted">"No limits of its own"</li> }
  </ul>
}
