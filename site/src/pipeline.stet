// Keeps the board up to date with the workspace. A test may have a million numbers, so tests are
// examined off the page's thread, and only when they or the rules have changed.
import worker
import ./rules/board { Board }
import ./rules/problem { Flaw, Rules, Source }
import ./rules/report { Report }
import ./rules/submission { Submission }
import ./rules/syntax { Mistake }
import ./workspace

live compiled = workspace.description.compile()

pub live flaws: List<Flaw> = if @compiled is :flawed(found) { found } else { [] }

// The last board to be finished. It stays while the next is made, or the description has a mistake.
pub var latest: Board? = none

pub live is_current = @latest is some(board)
  and board.problem == workspace.description
  and board.rows.map(row => copy row.submission) == workspace.submissions

pub fn mistake_in(source: Source) -> Mistake? {
  (try @flaws.first_where(flaw => flaw.source == source)).mistake
}

// How many tests are still to be examined.
pub var waiting = 0

// A report depends only on the rules and the input, so it's filed by its input. These outlast a
// restart of the task, so that typing a title doesn't throw away what has been examined so far.
var reports = Map<Text, Report>()
var reported_by: Rules? = none

task keep_up {
  run while not workspace.is_loading
  restart on workspace.description, workspace.submissions

  :ready(rules) = copy @compiled else return
  (description, submissions) = (copy workspace.description, copy workspace.submissions)
  forget_reports(rules, submissions)
  pending = submissions.filter(sent => not @reports.has(sent.input))
  for index, sent in pending {
    @waiting = pending.size - index
    found = await worker.run(() => report.examine(rules, sent.input))
    @reports[sent.input] = found else report.examine(rules, sent.input)
  }

  @waiting = 0
  @latest = Board(description, rules, submissions.map(sent => {
    (copy sent, @reports.get(sent.input) else panic("a test wasn't examined"))
  }))
}

// Keeps only the reports that these rules gave, for inputs that are still here.
fn forget_reports(rules: Rules, submissions: [Submission]) {
  if @reported_by != rules { @reports.clear() }
  @reported_by = rules
  @reports.retain((input, _) => submissions.any(sent => sent.input == input))
}
