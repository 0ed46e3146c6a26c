// The repairs that would change a test's values, each waiting for the coach's approval.
import icons { Icon }
import ../rules/excerpt { Change }
import ../rules/row { Row }
import ../rules/submission { Repair, Submission }
import ../state/workspace

// One repair can bring another to the same spot. The pause keeps a double click or a held key from
// approving that one unseen.
action approve(id: Int, repair: Repair) {
  skip if running

  workspace.approve(id, repair)
  await sleep(600ms)
}

pub view Suggestions(row: Row) {
  for index, repair in row.report.repairs key repair.title {
    if index > 0 { <p class="or">"or"</p> }
    <Suggestion sent={row.submission} repair={repair}/>
  }
}

view Suggestion(sent: Submission, repair: Repair) {
  <section class="suggestion">
    <header>
      <div>
        <h3>{repair.title}</h3>
        <p>
          {repair.reason}
          if sent.answer is :fresh(_) { " Approving marks the expected answer as stale." }
        </p>
      </div>
      <ApproveButton id={sent.id} repair={repair}/>
    </header>
    <ChangedLines change={excerpt.change_in(repair)}/>
  </section>
}

view ApproveButton(id: Int, repair: Repair) {
  <button
    class="primary"
    aria-label="Approve: {repair.title}"
    disabled={approve.running}
    on.click={approve(id, repair)}
  >
    <Icon name={icons.check}/>"Approve"
  </button>
}

view ChangedLines(change: Change) {
  <ol class="change" aria-label="Changed lines" tabindex="0">
    for line in change.lines {
      <li>
        <small>
          if line.is_whole { "Line {line.number}" } else { "Part of line {line.number}" }
        </small>
        <span class="before">
          for at, swap in line.swaps if not swap.before.is_empty() key at {
            if swap.before == swap.after { {swap.before} } else { <del>{swap.before}</del> }
            " "
          }
        </span>
        <Icon name={icons.arrow_right}/>
        <span class="after">
          for at, swap in line.swaps if not swap.after.is_empty() key at {
            if swap.before == swap.after { {swap.after} } else { <ins>{swap.after}</ins> }
            " "
          }
        </span>
      </li>
    }
    if change.more > 0 {
      <li class="more">"And {change.more.with_noun("more line", "more lines")}"</li>
    }
  </ol>
}
