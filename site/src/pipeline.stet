// Keeps the board up to date with the workspace. A test may have a million numbers, so tests are
// examined off the page's thread, and only when they or the rules have changed.
import worker
import ./rules/board { Board }
import ./rules/problem { Flaw, Rules, Source }
import ./rules/report { Report }
import ./rules/syntax { Mistake }
import ./workspace

live compiled = workspace.description.compile()

pub live flaws: List<Flaw> = if @compiled is :flawed(found) { found } else { [] }

// The last board to be finished. It stays while the next is made, or the description has a mistake.
pub var latest: Board? = none

pub live is_current = @latest is some(board)
  and board.problem == workspace.description
  and board.rows.map(row => copy row.submission) == workspace.submissions

pub fn mistake_in(source: Source) -> Mistake? {
  (try @flaws.first_where(flaw => flaw.source == source)).mistake
}

task keep_up {
  run while not workspace.is_loading
  restart on workspace.description, workspace.submissions

  :ready(ready) = @compiled else return
  (rules, description, submissions) =
    (copy ready, copy workspace.description, copy workspace.submissions)
  var reports = reusable_reports(rules)
  pending = submissions.filter(sent => not reports.has(sent.input)).map(sent => copy sent.input)
  if not pending.is_empty() {
    examined = await worker.run(() => examine_all(rules, pending))
    for input, found in examined else examine_all(rules, pending) { reports[input] = found }
  }

  @latest = Board(description, rules, submissions.map(sent => {
    (copy sent, reports.get(sent.input) else panic("a test wasn't examined"))
  }))
}

// A report depends only on the rules and the input, so it's filed by its input.
fn reusable_reports(rules: Rules) -> Map<Text, Report> {
  board = @latest else return Map()
  if board.rules != rules { return Map() }
  Map.of(board.rows, row => (copy row.submission.input, copy row.report))
}

fn examine_all(rules: Rules, inputs: [Text]) -> Map<Text, Report> {
  Map.of(inputs, input => (copy input, report.examine(rules, input)))
}
