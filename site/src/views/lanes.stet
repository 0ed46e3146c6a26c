// The sorted tests, with a lane for each subtask.
import ../rules/board { Board, Row }

pub view Lanes(board: Board) {
  for index, subtask in board.problem.subtasks {
    rows = board.rows_in(index)
    <section class="lane" aria-label="Subtask {index + 1}">
      <header>
        <h3><span class="numeral hue-{index % 6 + 1}">"{index + 1}"</span> {subtask.name}</h3>
        <p class="muted">
          "{subtask.points.with_noun("point", "points")} · {rows.size.with_noun("test", "tests")}"
        </p>
      </header>
      <ul class="tiles">
        for row in rows key row.submission.id { <Tile row={row}/> }
        if rows.is_empty() {
          <li class="vacant">"No test is here, so these points can't be earned."</li>
        }
      </ul>
    </section>
  }
}

view Tile(row: Row) {
  <li class="tile">
    <code class="file">{row.file else ""}</code>
    <span class="name">{row.submission.name}</span>
    <small>{row.report.checked()?.summary else ""}</small>
  </li>
}
