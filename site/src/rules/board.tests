import ./helpers { board_of, list_problem, submissions }
import ./remarks

test "each test gets a status, and a file if it's sorted" {
  inputs: List<Str> = [
    "1 7", "3 1 2 3", "2 9 8", "3 9 8 7", "3 99 8 7", "1 101", "1 x", "2\n5", "01\n+7\n",
  ]
  sorted = board_of(list_problem(), submissions(inputs))
  expect sorted.rows.map(row => Text(row.file else row.status().label)) == [
    "sum1a", "sum2a", "sum1b", "sum3a",
    "Fits no subtask", "Breaks a limit", "Unreadable", "Needs approval", "Duplicate",
  ]

  expect remarks.about(sorted, sorted.rows[5]) == "Breaks “a ≤ 100”: a is 101."
  expect remarks.about(sorted, sorted.rows[6]) == "Line 1: a has to be an integer, but is “x”."
  expect sorted.kept_for(sorted.rows[8])?.file == "sum1a"
}

test "a move follows its subtask when they're reordered, and is ignored once that's gone" {
  var task = list_problem(), sent = submissions(["1 7"])
  sent[0].set_move(Move { at: 1, subtask_id: 3 })
  expect board_of(task, sent).rows[0].file == "sum3a"
  task.subtasks.swap(1, 2)
  expect board_of(task, sent).rows[0].file == "sum2a"
  _ = task.subtasks.remove(1)
  expect board_of(task, sent).rows[0].file == "sum1a"
}

test "copies disagree only if their answers have different values" {
  sent = [
    Submission(0, "", "1 7", answer: "7"),
    Submission(1, "", "1 7", answer: " 7\n"),
    Submission(2, "", "1 7", answer: "8"),
  ]
  rows = board_of(list_problem(), sent).rows
  expect not rows[0].disagrees_with(rows[1]) and rows[0].disagrees_with(rows[2])
}

test "a copy with a fresh answer is kept over one whose answer is stale, and they don't disagree" {
  var sent = [Submission(0, "ola", "1 6", answer: "6"), Submission(1, "iga", "1 7", answer: "7")]
  sent[0].rewrite("1 7")
  sorted = board_of(list_problem(), sent)
  expect sorted.rows.map(row => remarks.about(sorted, row))
    == ["The same as iga, once tidied.", "Will be exported as sum1a, with its answer."]
}

test "a sample needn't fit a subtask, but has to be readable and keep the general limits" {
  var sent = submissions(["3 99 8 7", "1 101", "1 x", "2\n5", "1 7"])
  for edit it in sent { it.set_sample(true) }
  sent[4].set_move(Move { at: 1, subtask_id: 3 })
  expect board_of(list_problem(), sent).rows.map(row => Text(row.file else row.status().label))
    == ["sum0a", "Breaks a limit", "Unreadable", "Needs approval", "sum0b"]
}

fn remarks_on(sent: [Submission]) -> List<Text> {
  sorted = board_of(list_problem(), sent)
  sorted.rows.map(row => remarks.about(sorted, row))
}

test "a ticked copy is kept over an earlier one, which doesn't go in a subtask" {
  var sent = [Submission(0, "ola", "1 7", answer: "8"), Submission(1, "iga", "1  7", answer: "7")]
  sent[1].set_sample(true)
  expect remarks_on(sent) == [
    "The same as the sample iga, once tidied. Their answers disagree!",
    "Will be exported as sum0a, with its answer.",
  ]
}

test "a copy with a better answer takes the ticked one's name, even if it fits no subtask" {
  input = each("1 7", "3 99 8 7")
  var sent = [
    Submission(0, "ola", input, answer: "7"),
    Submission(1, "jan", "1 5", answer: "5"),
    Submission(2, "iga", input),
  ]

  for id in [1, 2] { sent[id].set_sample(true) }
  expect remarks_on(sent) == [
    "Will be exported as sum0b, with its answer. It’s a sample because its copy iga is ticked.",
    "Will be exported as sum0a, with its answer.",
    "The same as the sample ola, once tidied.",
  ]

  expect board_of(list_problem(), sent).rows_in(:samples).map(row => row.submission.id) == [1, 0]
}

test "a group's tests are listed in order past z" {
  var sent = List.filled_by(28, id => Submission(id, "", "1 {id}"))
  for edit it in sent { it.set_sample(true) }
  expect board_of(list_problem(), sent).rows_in(:samples)[25..].map(row => row.file else "")
    == ["sum0z", "sum0aa", "sum0ab"]
}
