// What a coach should know before sending a package to the judge. None of it stops the export.
import ./board { Board }
import ./coverage
import ./report { Checked }
import ./row { Row }

pub fn about(board: Board) -> List<Text> {
  exported = board.rows.filter(row => row.file is not none)
  counted: List<(Int, Text, Text)> = [
    (board.rows.size - exported.size, "test is left out.", "tests are left out."),
    (
      board.rows.count(row => board.has_disputed_answer(row)),
      "duplicate has a different answer from the copy that’s kept.",
      "duplicates have different answers from the copies that are kept.",
    ),
    (
      exported.count(row => row.standing() == :stale),
      "stale answer is left out.",
      "stale answers are left out.",
    ),
    (
      exported.count(row => row.standing() == :missing),
      "test has no answer.",
      "tests have no answer.",
    ),
    (
      exported.count(row => row.standing() == :given),
      "exported answer is unconfirmed.",
      "exported answers are unconfirmed.",
    ),
    (empty_subtasks(board), "subtask has no tests.", "subtasks have no tests."),
    (
      coverage.unreached_count(board),
      "limit isn’t reached by any test.",
      "limits aren’t reached by any test.",
    ),
  ]

  var warnings = List<Text>()
  for (count, one, several) in counted {
    if count > 0 { warnings.push(count.with_noun(one, several)) }
  }

  // A line that lacks a value looks just like a line break in the wrong place.
  if names_of(exported, it => it.fixes.has(:line_breaks)) is some(names) {
    warnings.push("Line breaks were moved in {names}. Check that the values are read as was meant.")
  }

  // A string of bits looks just like a number.
  if names_of(exported, it => it.has_lost_zeros) is some(names) {
    warnings.push("Leading zeros were dropped in {names}. In the layout, word(…) keeps them.")
  }

  points = board.problem.total_points()
  if points != 100 {
    warnings.push("The points add up to {points}, and not to 100.")
  }

  warnings
}

// It's none if there's no such test.
fn names_of(rows: [Row], is_meant: fn(Checked) -> Bool) -> Text? {
  meant = rows.filter(row => row.report.checked() is some(it) and is_meant(it))
  if meant.is_empty() { none } else { meant.map(row => copy row.submission.name).join(", ") }
}

fn empty_subtasks(board: Board) -> Int {
  var count = 0
  for subtask in 0..board.problem.subtasks.size {
    if not board.rows.any(row => row.fate == :placed(:subtask(subtask))) { count += 1 }
  }

  count
}
