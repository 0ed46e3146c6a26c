// Finds the limits that no test reaches. A subtask whose n never gets to its bound lets a solution
// that's too slow for it pass.
import ./board { Board, Row }
import ./limits { Limit }
import ./report { Approach, Checked, Verdict }

// The test that comes nearest to a bound.
pub data Nearest { approach: Approach, file: Text }

// `nearest` is none if no test has a value for the limit to apply to.
pub data Reach { limit: Text, is_upper: Bool, nearest: Nearest? }

pub fn Reach.is_reached(self) -> Bool { @nearest?.approach.gap == :small(0) }

// How much of the way from zero to an upper bound the nearest test gets, rounded down. It's none
// where that would mean nothing.
pub fn Reach.percent(self) -> Int? {
  if @is_reached() { return 100 }
  Approach { value, extreme, .. } = (try @nearest).approach
  if not @is_upper or value.is_below(:small(0)) { return none }
  (try value.times(:small(100)).divided_by(extreme)).0.to_int()
}

// A general limit may be reached by a test in any subtask.
pub fn of_general_limits(board: Board) -> List<Reach> {
  reaches(board.rules.general, board.rows, (checked, index) => checked.general[index])
}

// A subtask's own limits have to be reached by its own tests, since only those decide its score.
pub fn of_subtask(board: Board, subtask: Size) -> List<Reach> {
  limits = board.rules.subtasks[subtask]
  reaches(limits, board.rows_in(subtask), (checked, index) => checked.subtasks[subtask][index])
}

pub fn unreached_count(board: Board) -> Int {
  var all = of_general_limits(board)
  for subtask in 0..board.rules.subtasks.size { all.append(of_subtask(board, subtask)) }
  all.count(reach => not reach.is_reached())
}

fn reaches(limits: [Limit], rows: [Row], verdict_of: fn(Checked, Size) -> Verdict) -> List<Reach> {
  var found = List<Reach>()
  for index, limit in limits {
    :compare(comparison) = limit.rule else continue
    if comparison.relation.step_to_extreme() is none { continue }
    is_upper = comparison.relation is :below | :at_most
    nearest = nearest_of(rows, checked => verdict_of(checked, index))
    found.push(Reach { limit: limit.text, is_upper, nearest })
  }

  found
}

// Only tests that will be exported count.
fn nearest_of(rows: [Row], verdict_of: fn(Checked) -> Verdict) -> Nearest? {
  var nearest: Nearest? = none
  for row in rows {
    file = row.file else continue
    approach = verdict_of(row.report.checked() else continue).approach else continue
    if nearest is some(best) and not approach.gap.is_below(best.approach.gap) { continue }
    nearest = Nearest { approach, file }
  }

  nearest
}

pub fn Reach.describe(self) -> Text {
  nearest = @nearest else return "unreached: no test tries it"
  if @is_reached() { return "reached by {nearest.file}" }
  "unreached: {nearest.file} gets to {nearest.approach.value.for_reading()}"
}
