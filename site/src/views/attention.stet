// The tests that the coach should look at: those left out, and those whose answer is stale.
import ../rules/board { Board }
import ../rules/remarks
import ../state/selection
import ./badges { StatusBadge }

pub view Attention(board: Board) {
  live rows = board.needing_attention()

  if not @rows.is_empty() {
    <section class="attention" aria-label="Needs attention">
      <ul>
        for row in @rows key row.submission.id {
          <li>
            <span>
              if row.status() == :sorted {
                <span class="badge warning">"Stale answer"</span>
              } else {
                <StatusBadge status={row.status()}/>
              }
            </span>
            <strong class="name">{row.submission.name}</strong>
            <span class="why">
              {remarks.about(board, row)}
              if row.report.repairs.first() is some(repair) { " " <em>"{repair.title}?"</em> }
            </span>
            <button
              class="small"
              aria-label="Review {row.submission.name}"
              on.click={selection.show(row.submission.id)}
            >
              "Review"
            </button>
          </li>
        }
      </ul>
    </section>
  }
}
