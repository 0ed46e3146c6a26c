import json
import ./helpers { board_of, list_problem, misled_board, submissions, unzip }
import ./problem { Problem }
import ./submission { Submission }

fn files_of(sorted: Board) -> List<(Text, Text)> {
  members(sorted).map(member => (copy member.path, copy member.contents))
}

test "a package has the tidied inputs, the fresh answers, the scores and a report" {
  var sent: List<Submission> = [
    Submission(0, "ola", "3  1 2 +3", answer: "6\n"),
    Submission(1, "jan", "1 5", answer: "5\n"),
    Submission(2, "iga", "3\n1 2 3", answer: "6\n"),
    Submission(3, "kuba", "3\n1 2"),
  ]

  sent[1].rewrite("1 4")
  report = """
    Exported
    sum1a: jan; Edited by hand; STALE ANSWER, left out
    sum2a: ola

    Left out
    iga: The same as ola, once tidied.
    kuba: Line 2: The input ends where a is due.

    """

  expect files_of(board_of(list_problem(), sent)) == [
    ("sum/config.yml", "title: \"Sums\"\nscores:\n  1: 20\n  2: 30\n  3: 50\n"),
    ("sum/report.txt", report),
    ("sum/in/sum2a.in", "3\n1 2 3\n"),
    ("sum/out/sum2a.out", "6\n"),
    ("sum/in/sum1a.in", "1\n4\n"),
  ]
}

test "a test that the board has misplaced stops the export" {
  sorted = misled_board(list_problem(), "3 1 2 3", "2 1 2")
  expect sorted.rows[0].fate == :placed(:subtask(0))
  expect entries(sorted) fails Rejected { name: "0" }
}

type Value = Int where -1 <= it <= 101

// The limits of `list_problem`, written out again in plain code.
fn first_subtask_for(list: [Int]) -> Size? {
  if not (1 <= list.size <= 5) or list.any(a => a < 0 or a > 100) { return none }
  if list.size < 3 { return 0 }
  if list.is_sorted() { return 1 }
  if list.all(a => a <= 50) { 2 } else { none }
}

test "exactly the valid, different tests are exported, each in its subtask" (
  lists: List<List<Value>>,
) {
  var sent = List<Submission>(), expected = List<(Group, Text)>()
  for id, list in lists {
    numbers = list.map(a => "{a}")
    sent.push(Submission(id, "", " {list.size} {numbers.join("\r\n")}"))
    subtask = first_subtask_for(list.map(a => Int(a))) else continue
    entry = (Group.subtask(subtask), "{list.size}\n{numbers.join(" ")}\n")
    if not expected.has(entry) { expected.push(entry) }
  }

  exported = entries(board_of(list_problem(), sent))
  expect exported.map(entry => (entry.group, copy entry.input)) == expected
  expect Set.of(exported.map(entry => copy entry.file)).size == exported.size
}

test "once subtasks are reordered, their points and their files are renumbered together" {
  var task = list_problem()
  task.subtasks.swap(0, 2)
  :ready(package) = archive(board_of(task, submissions(["1 7", "1 99"]))) else panic("no package")
  files = unzip(package.bytes)
  expect files.get("sum/config.yml") == "title: \"Sums\"\nscores:\n  1: 50\n  2: 30\n  3: 20\n"
  expect files.get("sum/in/sum1a.in") == "1\n7\n" and files.get("sum/in/sum2a.in") == "1\n99\n"
}

test "an answer that was saved untidied is exported tidied" {
  saved =
    `{"id":1,"name":"ola","input":"2\n1 2\n","answer":{"fresh":"1\u00a02 \r\n\r\n  007\t0.50"}}`
  exported = entries(board_of(list_problem(), [json.decode<Submission>(saved)]))
  expect exported[0].answer == "1 2\n\n  007 0.50\n"
}

test "the report says which answers are confirmed, and a layout can hold the solution's back" {
  var task = Problem { code: "sum", layout: "n\na" }
  task.add_subtask()
  var sent = submissions(["1\n07\n", "1\n7\n", "1\n8\n"])
  sent[0].take_answer("7", :respelled("1 7"))
  sent[1].take_answer("7", :as_typed)
  sent[2].give_answer("8", "1 8")
  expect summary(board_of(task, sent)).lines() == [
    "Exported",
    "sum1a: 0; answer confirmed",
    "sum1b: 2",
    "",
    "Left out",
    "1: The same as 0, once tidied. Its answer is confirmed.",
  ]

  task.layout = "n\nword(a)"
  exported = entries(board_of(task, sent))
  expect exported.map(entry => entry.answer else "none") == ["none", "7\n", "8\n"]
  expect summary(board_of(task, sent)).lines()[1] == "sum1a: 0; STALE ANSWER, left out"
}

test "samples are exported in group 0, which has no points, and their subtask closes up" {
  var sent = [
    Submission(0, "ola", "1\n5\n", answer: "5"),
    Submission(1, "jan", "1\n6\n"),
    Submission(2, "iga", "3\n99 8 7\n"),
  ]

  for id in [2, 0] { sent[id].set_sample(true) }
  expect files_of(board_of(list_problem(), sent)) == [
    ("sum/config.yml", "title: \"Sums\"\nscores:\n  1: 20\n  2: 30\n  3: 50\n"),
    (
      "sum/report.txt",
      "Exported\nsum0a: ola\nsum0b: iga; no answer\nsum1a: jan; no answer\n\nLeft out\n",
    ),
    ("sum/in/sum0a.in", "1\n5\n"),
    ("sum/out/sum0a.out", "5\n"),
    ("sum/in/sum1a.in", "1\n6\n"),
    ("sum/in/sum0b.in", "3\n99 8 7\n"),
  ]
}

test "a task with no subtasks can export its samples" {
  var sent = submissions(["1 7"])
  sent[0].set_sample(true)
  exported = entries(board_of(Problem { code: "sum", layout: "n\na[n]" }, sent))
  expect exported.map(entry => copy entry.file) == ["sum0a"]
}

// `subtask` is the first that it fits, or 0 if there's none.
table Input | text: Str     | subtask: Int | is_valid: Bool {
  short     | "1\n7\n"      | 1            | true
  other     | "2\n9 8\n"    | 1            | true
  rising    | "3\n1 2 3\n"  | 2            | true
  homeless  | "3\n99 8 7\n" | 0            | true
  too_large | "1\n101\n"    | 0            | false
}

type Backed = unanswered | given | confirmed
data Drawn { input: Input, answer: Backed, is_sample: Bool }

// The position of the copy whose answer is exported, by the README's words.
fn model_copy(drawn: [Drawn], input: Input) -> Int? {
  drawn.find_where(it => it.input == input and it.answer == :confirmed)
    else drawn.find_where(it => it.input == input and it.answer == :given and it.is_sample)
    else drawn.find_where(it => it.input == input and it.answer == :given)
}

test "whichever copies are ticked, each sample is exported once, in order, and in no subtask" (
  drawn: List<Drawn>,
) {
  var sent = List<Submission>(), samples = List<Input>()
  for id, it in drawn {
    answer = if it.answer == :unanswered { "" } else { "{id}" }
    sent.push(Submission(id, "", it.input.text, answer: answer))
    if it.answer == :confirmed { sent[id].confirm(:as_typed) }
    sent[id].set_sample(it.is_sample)
    if it.is_sample and it.input.is_valid and not samples.has(it.input) { samples.push(it.input) }
  }

  exported = entries(board_of(list_problem(), sent))
  for input in Input.all {
    found = exported.filter(entry => entry.input == input.text)
    if samples.find(input) is some(at) {
      expect found.map(entry => copy entry.file) == ["sum0{"abcd"[at..at + 1]}"]
    } else if input.subtask > 0 and drawn.any(it => it.input == input) {
      expect found.map(entry => Text(entry.file[..4])) == ["sum{input.subtask}"]
    } else {
      expect found.is_empty()
      continue
    }

    expect found[0].answer == model_copy(drawn, input).map(id => "{id}\n")
  }
}
