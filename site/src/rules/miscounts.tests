// Tests that can be read as they are, but whose lines fit the layout only with other counts.
import ./board { Board }
import ./bundle
import ./helpers { board_of, misled_board }
import ./problem { Problem }
import ./remarks
import ./submission { Submission }
import ./warnings

const cases = "t\nt cases:\n  n\n  a[n]"

// Here and below, a slash is a line break. Each test comes with an answer.
fn sorted(layout: Str, inputs: [Str], limits: Str = "") -> Board {
  var task = Problem { layout, limits }
  task.add_subtask()
  sent = List.filled_by(inputs.size, id => {
    Submission(id, "{id}", inputs[id].replace(" / ", "\n"), answer: "6")
  })

  board_of(task, sent)
}

fn slashed(text: Str) -> Text { text.trim_end().replace("\n", " / ") }

// Each exported input, and whether it has its answer.
fn exported(board: Board) -> List<(Text, Bool)> {
  bundle.entries(board).map(entry => (slashed(entry.input), entry.answer is not none))
}

test "a wrong count isn't exported as tidying, whatever the blanks" {
  input = each("2 / 4 / 1 2 3 / 2 / 1 5", "2\r\n\r\n4\r\n\r\n1  2  3\r\n \r\n2\r\n\r\n1  5\r\n")
  board = sorted(cases, [input])
  expect exported(board) == []
  expect board.rows[0].status() == :needs_approval
}

test "one that the board has placed all the same stops the export" {
  board = sorted(cases, ["2 / 4 / 1 2 3 2 / 1 / 5"])
  expect exported(board).size == 1
  misled = misled_board(board.problem, "2\n4\n1 2 3\n2\n1 5", board.rows[0].submission.input)
  expect bundle.entries(misled) fails bundle.Rejected { name: "0" }
}

fn repairs_for(board: Board) -> List<Text> {
  board.rows[0].report.repairs.map(repair => "{repair.title}: {slashed(repair.after)}")
}

// The board once the first test has had one of its repairs.
fn approved(board: Board, repair: Size) -> Board {
  var sent = board.rows.map(row => copy row.submission)
  expect sent[0].approve(board.rows[0].report.repairs[repair])
  board_of(board.problem, sent)
}

test "either the counts or the line breaks give way, and the answer goes stale" {
  input = each("2 / 4 / 1 2 3 / 2 / 1 5", "2\r\n\r\n4\r\n\r\n1  2  3\r\n \r\n2\r\n\r\n1  5\r\n")
  board = sorted(cases, [input])
  expect board.rows[0].report.repairs.map(repair => repair.title)
    == ["Change n from 4 to 3", "Keep the counts, and move the line breaks"]
  expect exported(approved(board, 0)) == [("2 / 3 / 1 2 3 / 2 / 1 5", false)]
  expect exported(approved(board, 1)) == [("2 / 4 / 1 2 3 2 / 1 / 5", false)]
}

test "a table with its sizes swapped has just those corrected" {
  rows = "n m\nn lines: a[m]"
  expect repairs_for(sorted(rows, ["3 2 / 1 2 3 / 4 5 +6"])) == [
    "Correct 2 counts: 2 3 / 1 2 3 / 4 5 +6",
    "Keep the counts, and move the line breaks: 3 2 / 1 2 / 3 4 / 5 +6",
  ]

  board = sorted(rows, ["4 2 / 1 2 3 4 / 5 6 7 8"])
  expect board.rows[0].status() == :needs_approval
  expect exported(approved(board, 0)) == [("2 4 / 1 2 3 4 / 5 6 7 8", false)]
}

const two_lists = "n m\na[n]\nb[m]"

test "it needs approval whichever reading keeps the limits" {
  board = sorted(two_lists, ["3 2 / 5 9 / 1 2 3"], limits: "sorted a\nsorted b")
  expect board.rows[0].status() == :needs_approval
  expect exported(approved(board, 0)) == [("2 3 / 5 9 / 1 2 3", false)]
  expect approved(board, 1).rows[0].status() == :outside_limits
  expect sorted(two_lists, ["3 2 / 5 9 / 1 2 3"], limits: each("n = 3", "n = 9")).rows[0].status()
    == :needs_approval
}

test "until it's approved, it has no duplicates and is none" {
  (doubtful, clear) = ("3 2 / 1 2 / 3 4 5", "3 2 / 1 2 3 / 4 5")
  board = sorted(two_lists, [doubtful, clear, doubtful])
  expect board.rows.map(row => row.status()) == [:needs_approval, :sorted, :needs_approval]
  expect exported(board) == [(clear, true)]
}

test "an edge that would swallow the count of queries is noticed" {
  layout = "n m\nm edges on 1..n: u v\nq\nq lines: vertex(x)"
  board = sorted(layout, ["3 3 / 2 1 / 2 3 / 3 / 2 / 1 / 2"])
  expect remarks.about(board, board.rows[0])
    == "Line 4: The counts call for 2 values here, but the line has 1."
  expect repairs_for(board)[0] == "Change m from 3 to 2: 3 2 / 2 1 / 2 3 / 3 / 2 / 1 / 2"
}

test "line breaks that no other counts explain are moved unasked, and named" {
  board = sorted("n\na[n]", [each("3 7 8 9", "3 / 7 / 8 / 9", "3 / 7 8 / 9", "+3\t7 8 9\r\n")])
  expect exported(board) == [("3 / 7 8 9", true)]
  expect warnings.about(board).any(warning => warning.starts_with("Line breaks were moved in 0."))
}

test "an edit by hand settles it only if the lines then fit, and keeps the answer as before" {
  board = sorted(two_lists, ["3 2 / 1 2 / 3 4 5"])
  var sent = copy board.rows[0].submission
  sent.rewrite("3 2\n1\n2 3 4 5")
  expect exported(board_of(board.problem, [sent])) == []
  sent.rewrite("3 2\n1 2 3\n4 5")
  expect exported(board_of(board.problem, [sent])) == [("3 2 / 1 2 3 / 4 5", true)]
}

test "if the search gives up, the test is held back, and can be kept as it's counted" {
  set_time_limit(120s)
  layout = "x y z\na[x * y * z]\nb[x * y * z]"
  board = sorted(layout, ["5 10 10 / " + "7 ".repeat(999) + " / 7"])
  expect board.rows[0].status() == :needs_approval and repairs_for(board).size == 1
  expect remarks.about(board, board.rows[0]).ends_with("there are too many to try.")
  expect approved(board, 0).rows[0].status() == :sorted
}

test "a wrong count is noticed in a file whose lines end with a bare carriage return" {
  board = sorted(cases, ["2\r4\r1 2 3\r2\r1 5\r"])
  expect exported(board) == []
  expect remarks.about(board, board.rows[0]).starts_with("Line 3: ")
}

test "wrong counts aren't exported just because the right ones are larger than the test" {
  expect exported(sorted("n k\na[n / k]\nb[k]", ["10 5 / 1 2 3 4 / 5 6 7"])) == []
  expect exported(sorted("n m\na[n - 2 * m]\nb[m]", ["7 2 / 1 2 / 3 4 5"])) == []
  expect exported(sorted("n\na[n % 2]\nb[n / 2]", ["6 / 7 / 8 9"])) == []
  expect exported(sorted("n m\na[(n - 100) / 2]\nb[m]", ["104 2 / 1 2 3 / 4"])) == []
}
