// Keeps the board up to date with the workspace. A test may have a million numbers, so tests are
// examined off the page's thread, and only when they or the rules have changed.
import worker
import ../rules/board { Board }
import ../rules/problem { Flaw, Source }
import ../rules/reports { Examined, Reports }
import ../rules/syntax { Mistake }
import ./saved

live compiled = saved.description.compile()

pub live flaws: List<Flaw> = if saved.has_description and @compiled is :flawed(found) {
  found
} else {
  []
}

// The last board to be finished. It stays while the next is made, or the description has a mistake.
pub var latest: Board? = none

pub live is_current = @latest is some(board)
  and board.problem == saved.description
  and board.rows.map(row => copy row.submission) == saved.submissions

pub fn mistake_in(source: Source) -> Mistake? {
  (try @flaws.first_where(flaw => flaw.source == source)).mistake
}

// The test that's being examined, and how many are still to be, including that one.
pub data Progress { id: Int, name: Text, waiting: Int }

pub var progress: Progress? = none

// These outlast a restart of the task, so that typing a title doesn't throw away what has been
// examined so far.
var reports = Reports()

task keep_up {
  run while not saved.is_loading
  restart on saved.description, saved.submissions

  :ready(rules) = copy @compiled else return
  (description, submissions) = (copy saved.description, copy saved.submissions)
  @reports.keep_only(rules, submissions)
  pending = submissions.filter(sent => not @reports.has(sent.input))
  for index, sent in pending {
    @progress = Progress { id: sent.id, name: sent.name, waiting: pending.size - index }
    examined = await worker.run(() => Examined(rules, sent.input))
    @reports.add(examined else Examined(rules, sent.input))
  }

  @progress = none
  @latest = @reports.board(description, submissions) else panic("a test wasn't examined")
}
