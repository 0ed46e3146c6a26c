// Tests that can be read as they are, but whose lines fit the layout only with other counts.
import ./board { Board }
import ./bundle
import ./helpers { board_of }
import ./problem { Problem }
import ./submission { Submission }

const cases = "t\nt cases:\n  n\n  a[n]"

// Here and below, a slash is a line break. Each test comes with an answer.
fn sorted(layout: Str, inputs: [Str], limits: Str = "") -> Board {
  var task = Problem { layout, limits }
  task.add_subtask()
  sent = List.filled_by(inputs.size, id => {
    Submission(id, "{id}", inputs[id].replace(" / ", "\n"), answer: "6")
  })

  board_of(task, sent)
}

fn slashed(text: Str) -> Text { text.trim_end().replace("\n", " / ") }

// Each exported input, and whether it has its answer.
fn exported(board: Board) -> List<(Text, Bool)> {
  bundle.entries(board).map(entry => (slashed(entry.input), entry.answer is not none))
}

test "a wrong count isn't exported as tidying, whatever the blanks" {
  input = each("2 / 4 / 1 2 3 / 2 / 1 5", "2\r\n\r\n4\r\n\r\n1  2  3\r\n \r\n2\r\n\r\n1  5\r\n")
  board = sorted(cases, [input])
  expect exported(board) == []
  expect board.rows[0].status() == :needs_approval
}
