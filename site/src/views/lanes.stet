// The sorted tests, with a lane for each subtask, and one before them for any samples.
import ../rules/board { Board }
import ../rules/coverage
import ../rules/problem { Subtask }
import ../rules/row { Row }
import ../state/selection
import ./badges { Numeral, SamplesNumeral }
import ./reaches { Reaches }
import ./sketch { Sketch }

pub view Lanes(board: Board) {
  live samples = board.rows_in(:samples)

  if not @samples.is_empty() { <SamplesLane rows={@samples}/> }
  <div class="lanes">
    for index, subtask in board.problem.subtasks {
      <Lane board={board} index={index} subtask={subtask}/>
    }
  </div>
}

view SamplesLane(rows: List<Row>) {
  <section class="lane panel" aria-label="Samples">
    <header>
      <h3><SamplesNumeral/> "Samples"</h3>
      <p class="muted">"No points · {rows.size.with_noun("test", "tests")}"</p>
    </header>
    <ul class="tiles">
      for row in rows key row.submission.id { <Tile row={row}/> }
    </ul>
  </section>
}

view Lane(board: Board, index: Size, subtask: Subtask) {
  live rows = board.rows_in(:subtask(index))

  <section class="lane panel" aria-label="Subtask {index + 1}">
    <header>
      <h3><Numeral subtask={index}/> {subtask.name}</h3>
      <p class="muted">
        "{subtask.points.with_noun("point", "points")} · {@rows.size.with_noun("test", "tests")}"
      </p>
    </header>
    <ul class="tiles">
      for row in @rows key row.submission.id { <Tile row={row}/> }
      if @rows.is_empty() {
        <li class="vacant">"No test is here, so these points can’t be earned."</li>
      }
    </ul>
    <Reaches reaches={coverage.of_subtask(board, index)}/>
  </section>
}

pub view GeneralLimits(board: Board) {
  live reaches = coverage.of_general_limits(board)

  if not @reaches.is_empty() {
    <section class="general panel" aria-label="Reach of the general limits">
      <h3>"Do the tests reach the general limits?"</h3>
      <Reaches reaches={@reaches}/>
    </section>
  }
}

view Tile(row: Row) {
  <li class="tile">
    if row.report.checked()?.picture is some(picture) {
      <div class="thumbnail"><Sketch picture={picture}/></div>
    }
    <code class="file">{row.file else ""}</code>
    <button class="plain name" on.click={selection.show(row.submission.id)}>
      {row.submission.name}
    </button>
    <small>{row.report.checked()?.summary else ""}</small>
    if row.standing() == :stale { <span class="badge warning">"Stale answer"</span> }
  </li>
}
