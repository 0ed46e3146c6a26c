import ./board { Board }
import ./groups { Group }
import ./helpers { board_of, list_problem }

// `first` is the position of the first subtask that it fits, and it fits all those after.
table Input | text: Str    | first: Size {
  short     | "1\n7\n"     | 0
  rising    | "3\n1 2 3\n" | 1
}

type Position = Int where 0 <= it <= 5
type Target = Int where 0 <= it <= 2

type Step =
  | add(Input, is_spaced: Bool, has_answer: Bool)
  | solve(Position)
  | move(Input, Target)
  | tick(Position)
  | remove(Position, and_next: Bool)

fn input_of(sent: Submission) -> Input {
  if sent.input.contains("7") { :short } else { :rising }
}

fn row_of(sorted: Board, input: Input) -> Row? {
  sorted.rows.first_where(row => row.file is not none and input_of(row.submission) == input)
}

fn group_of(sorted: Board, input: Input) -> Group? {
  if (try row_of(sorted, input)).fate is :placed(group) { group } else { none }
}

fn with_id(tests: [Submission], id: Int) -> Size {
  tests.find_where(it => it.id == id) else panic("there's no such test")
}

fn exported_ids(tests: [Submission]) -> List<Int> {
  board_of(list_problem(), tests).rows
    .filter(row => row.file is not none)
    .map(it => it.submission.id)
}

// Handing over changes no exported copy, and can be taken back.
fn remove(edit tests: List<Submission>, start: Int, end: Int) {
  sorted = board_of(list_problem(), tests)
  removed: List<Submission> = copy tests[start..end]
  tests.remove_range(start, end)
  staying = copy tests
  var handovers = List<Handover>()
  for sent in removed {
    found = handover(sorted.rows, sent, tests) else continue
    heir = with_id(tests, found.heir_id)
    found.on_removal(edit tests[heir])
    handovers.push(found)
  }

  expect exported_ids(tests) == exported_ids(staying)
  var undone = copy tests
  for _, found in reverse handovers {
    found.take_back(edit undone[with_id(staying, found.heir_id)])
  }

  expect undone == staying
}

test "an input is where it was last moved, and only a move or a tick changes its group" (
  steps: [Step; 40],
) {
  var tests = List<Submission>(), moved = Map<Input, Size>()
  for time, step in steps {
    before = board_of(list_problem(), tests)
    match step {
      :add(input, is_spaced, has_answer) => {
        text = if is_spaced { " {input.text}" } else { Text(input.text) }
        tests.push(Submission(time, "", text, answer: if has_answer { "1" } else { "" }))
      }
      :solve(at) => if at < tests.size { tests[at].take_answer("1", :as_typed) }
      :move(input, target) => {
        row = row_of(before, input) else continue
        if target < input.first or row.fate == :placed(:samples) { continue }
        edit sent = tests.first_where(it => it.id == row.submission.id) else panic("it's gone")
        subtask_id: Int? = if target == input.first { none } else { target + 1 }
        sent.set_move(Move { at: time, subtask_id })
        moved[input] = target
      }
      :tick(at) => if at < tests.size { tests[at].set_sample(not tests[at].is_sample) }
      :remove(at, and_next) => {
        if at >= tests.size { continue }
        remove(edit tests, at, min(tests.size, at + if and_next { 2 } else { 1 }))
      }
    }

    after = board_of(list_problem(), tests)
    for input in Input.all {
      group = group_of(after, input) else {
        _ = moved.swap_remove(input)
        continue
      }

      expect group == :samples or group == :subtask(moved.get(input) else input.first)
      if step is not :move(_, _) | :tick(_) and group_of(before, input) is some(earlier) {
        expect group == earlier
      }
    }
  }
}
