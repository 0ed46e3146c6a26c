// Finds the limits that no test reaches. A subtask whose n never gets to its bound lets a solution
// that's too slow for it pass. approach.stet works out how near each test comes.
import ./approach { Approach, has_no_gap }
import ./board { Board }
import ./limits { Limit }
import ./meaning
import ./reading
import ./row { Row }

// The test that comes nearest to a bound.
pub data Nearest { approach: Approach, file: Text }

// `nearest` is none if no test has a value for the limit to apply to.
pub data Reach { limit: Text, is_upper: Bool, nearest: Nearest? }

pub fn Reach.is_reached(self) -> Bool { @nearest?.approach.gap == :small(0) }

// How much of the way from zero to an upper bound the nearest test gets, rounded down. It's none
// where that would mean nothing.
pub fn Reach.percent(self) -> Int? {
  if @is_reached() { return 100 }
  Approach { value, extreme, .. } = (try @nearest).approach
  if not @is_upper or value.is_below(:small(0)) { return none }
  (try value.times(:small(100)).divided_by(extreme)).0.to_int()
}

// The test is exported, and in this subtask if one is given, and its exported text meets the bound.
spec fn reaches(board: Board, row: Row, subtask: Size?, limit: Limit) -> Bool {
  row.fate is :placed(group)
    and (if subtask is some(own) { group == :subtask(own) })
    and reading.read(board.rules.layout, row.report.tidied()) returns found
    and meaning.meets_exactly(found.values, limit)
}

// A bound is shown as reached just when a test reaches it, and then the test that's named does.
spec fn is_true_of(reach: Reach, board: Board, subtask: Size?, limit: Limit) -> Bool {
  reach.limit == limit.text
    and if reach.is_reached() {
      any row in board.rows {
        reaches(board, row, subtask, limit) and row.file == reach.nearest?.file
      }
    } else {
      every row in board.rows { not reaches(board, row, subtask, limit) }
    }
}

// Each bound among the limits is reported, in order.
spec fn reports_on(found: [Reach], board: Board, subtask: Size?, limits: [Limit]) -> Bool {
  bounds = limits.filter(limit => meaning.is_bound(limit))
  found.size == bounds.size
    and every i, reach in found { is_true_of(reach, board, subtask, bounds[i]) }
}

// A general limit may be reached by any exported test, including a sample.
pub fn of_general_limits(board: Board) -> List<Reach> {
  claim reports_on(result, board, none, board.rules.general)

  of_limits(board, none)
}

// A subtask's own limits have to be reached by its own tests, since only those decide its score.
pub fn of_subtask(board: Board, subtask: Size) -> List<Reach> {
  claim subtask < board.rules.subtasks.size
    and reports_on(result, board, subtask, board.rules.subtasks[subtask])

  of_limits(board, subtask)
}

pub fn unreached_count(board: Board) -> Int {
  // The export's warning is silent only if there's nothing to warn of.
  claim (result == 0)
    == (are_all_reached(board, none, board.rules.general)
      and every subtask, own in board.rules.subtasks { are_all_reached(board, subtask, own) })

  var count = unreached_in(board, none)
  for subtask in 0..board.rules.subtasks.size { count += unreached_in(board, subtask) }
  count
}

spec fn are_all_reached(board: Board, subtask: Size?, limits: [Limit]) -> Bool {
  every limit in limits {
    if meaning.is_bound(limit) {
      any row in board.rows { reaches(board, row, subtask, limit) }
    }
  }
}

fn unreached_in(board: Board, subtask: Size?) -> Size {
  claim (result == 0) == are_all_reached(board, subtask, limits_of(board, subtask))

  of_limits(board, subtask).count(reach => not reach.is_reached())
}

// With no subtask, these are the general limits.
fn limits_of(board: Board, subtask: Size?) -> [Limit] {
  if subtask is some(own) { board.rules.subtasks[own] } else { board.rules.general }
}

fn of_limits(board: Board, subtask: Size?) -> List<Reach> {
  claim reports_on(result, board, subtask, limits_of(board, subtask))

  limits = limits_of(board, subtask)
  var found = List<Reach>()
  for index, limit in limits {
    invariant reports_on(found, board, subtask, limits[..index])

    :compare(comparison) = limit.rule else continue
    if comparison.relation.step_to_extreme() is none { continue }
    is_upper = comparison.relation.is_upper()
    reach = Reach { limit: limit.text, is_upper, nearest: nearest_to(board, subtask, index) }
    prove is_true_of(reach, board, subtask, limit)
    found.push(reach)
  }

  found
}

// `index` is the limit's position in its list.
fn nearest_to(board: Board, subtask: Size?, index: Size) -> Nearest? {
  claim if has_no_gap(result?.approach) {
    any row in board.rows {
      has_no_gap(approach_of(row, subtask, index)) and row.file == result?.file
    }
  } else {
    every row in board.rows { not has_no_gap(approach_of(row, subtask, index)) }
  }

  var nearest: Nearest? = none
  for row in board.rows {
    approach = approach_of(row, subtask, index) else continue
    if nearest is some(best) and not approach.gap.is_below(best.approach.gap) { continue }
    nearest = Nearest { approach, file: row.file else continue }
  }

  nearest
}

// Only tests that will be exported count.
fn approach_of(row: Row, subtask: Size?, index: Size) -> Approach? {
  :placed(group) = row.fate else return none
  checked = try row.report.checked()
  own = subtask else return checked.general[index].approach
  if group == :subtask(own) { checked.subtasks[own][index].approach } else { none }
}

pub fn Reach.describe(self) -> Text {
  nearest = @nearest else return "unreached: no test tries it"
  if @is_reached() { return "reached by {nearest.file}" }
  "unreached: {nearest.file} gets to {nearest.approach.value.for_reading()}"
}
