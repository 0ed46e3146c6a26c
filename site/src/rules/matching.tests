import ./bundle
import ./helpers { Typed, board_of, submissions }
import ./problem { Problem }
import ./remarks
import ./undo

fn sums(layout: Str = "n\na[n]", limits: Str = "") -> Problem {
  var task = Problem { code: "sum", layout, limits }
  task.add_subtask()
  task
}

// The pairs are called 0, 1 and so on.
fn plan_for(task: Problem, sent: [Submission], pairs: [(Str, Str)]) -> Plan {
  var files = List<Dropped>()
  for name, (input, output) in pairs {
    files.push(Dropped { name: "{name}.in", contents: input })
    files.push(Dropped { name: "{name}.out", contents: output })
  }

  Plan(board_of(task, sent), files, [])
}

// The tests' ids are their positions.
fn applied(plan: Plan, sent: [Submission], replaces: Bool = false) -> List<Submission> {
  var after: List<Submission> = sent
  for found in plan.matches {
    after[found.id] = found.applied_to(sent[found.id], replaces) else panic("it has changed")
  }

  after
}

fn exported_answers(task: Problem, sent: [Submission]) -> List<Text> {
  bundle.entries(board_of(task, sent)).map(entry => entry.answer else "none")
}

test "a pair belongs to every copy, and the first that it confirms is kept" {
  sent = [
    Submission(0, "ola", "2\n1 2", answer: "4"),
    Submission(1, "jan", "2\n+1 2", answer: "3"),
    Submission(2, "ewa", "2\n1 2"),
  ]

  expect exported_answers(sums(), sent) == ["4\n"]
  after = applied(plan_for(sums(), sent, [("2\n1 2", "3")]), sent)
  sorted = board_of(sums(), after)
  expect sorted.rows.map(row => row.standing()) == [:given, :confirmed, :confirmed]
  expect exported_answers(sums(), after) == ["3\n"] and after[0].answer == :fresh("4")
  expect remarks.about(sorted, sorted.rows[0])
    == "The same as jan, once tidied. Their answers disagree!"
}

test "a test that's left out for its limits takes its answer, and isn't named if it gets none" {
  (task, sent) = (sums(limits: "a <= 9"), submissions(["1\n10", "1\n11", "1\n9", "1\n9"]))
  plan = plan_for(task, sent, [("1\n10", "10")])
  expect plan.unmatched == ["2"]
  expect exported_answers(sums(), applied(plan, sent)) == ["10\n", "none", "none"]
}

test "a test that can't be read, or whose counts are in doubt, matches nothing" {
  plan = plan_for(sums(), submissions(["3\n7 8"]), [("3\n7 8", "15"), ("2\n7 8", "15")])
  expect plan.matches == [] and plan.unused.map(it => it.reason) == [:no_test, :no_test]
  doubtful = "2\n4\n1 2 3\n2\n1 5"
  cases = sums(layout: "t\nt cases:\n  n\n  a[n]")
  expect plan_for(cases, submissions([doubtful]), [(doubtful, "6 6")]).matches == []
}

test "a pair has to have the exported words, in their order and spelling" {
  (task, sent) = (sums(layout: "n\nn lines: s"), submissions(["2\n0011\n1100"]))
  (input, count) = each(
    ("2\n0011\n1100", 0),
    ("2\n1100\n11", 0),
    ("2\n111100", 0),
    ("2\n11\n1100\n0", 0),
    ("2\n11\n1100", 1),
    ("\u{feff}2  11\t1100\r\n\r\n", 1),
  )

  expect plan_for(task, sent, [(input, "1111")]).matches.size == count
}

test "integers that a float would confuse are told apart" {
  (even, odd) = ("9007199254740992", "9007199254740993")
  sent = [Submission(0, "", "1\n{even}"), Submission(1, "", "1\n{odd}", answer: even)]
  [found] = plan_for(sums(), sent, [("1\n{odd}", odd)]).matches else panic("there isn't one match")
  expect found.id == 1 and found.outcome is :disagrees(_, _)
}

test "pairs that agree count once" {
  sent = [Submission(0, "ewa", "1\n5", answer: "4")]
  plan = plan_for(sums(), sent, [("1\n5", "5"), ("1 5", "5\n")])
  expect plan.matches.map(found => copy found.name) == ["ewa"] and plan.unused == []
}

test "a match is dropped if the test has changed, and Undo is if it changes afterward" {
  var sent = Submission(0, "ola", "1\n5")
  found = plan_for(sums(), [sent], [("1\n5", "5")]).matches[0]
  after = found.applied_to(sent, false) else panic("it wasn't applied")
  var now = copy after
  now.name = "ala"
  expect undo.of_answers(now, sent, after) == Submission(0, "ala", "1\n5")
  match each(0..3) {
    0 => now.rewrite("1 5")
    1 => now.give_answer("9", "1 5")
    else => now.dispute()
  }

  expect undo.of_answers(now, sent, after) is none and found.applied_to(now, true) is none
}

test "a tick on Sample holds up neither a match nor its Undo, and they leave it alone" {
  var sent = Submission(0, "ola", "1\n5")
  found = plan_for(sums(), [sent], [("1\n5", "5")]).matches[0]
  sent.set_sample(true)
  after = found.applied_to(sent, false) else panic("it wasn't applied")
  expect after.is_sample
  var now = copy after
  now.set_sample(false)
  expect undo.of_answers(now, sent, after) == Submission(0, "ola", "1\n5")
}

type Step =
  | retype(Typed)
  | restore
  | switch_layout
  | solve(is_second_solution: Bool, replaces: Bool)
  | undo

// The solutions print the input that they read, so an exported answer shows what it was for.
test "whatever happens to a test, the solution's answer goes only beside the words that it read" (
  steps: List<Step>,
) {
  var sent = submissions([Typed.padded.input]), keeps_zeros = false
  var last: (Submission, Submission)? = none
  for step in steps {
    if step == :switch_layout { keeps_zeros = not keeps_zeros }
    task = sums(layout: if keeps_zeros { "n\nword(a)" } else { "n\na" })
    match step {
      :retype(typed) => sent[0].rewrite(typed.input)
      :restore => sent[0].restore()
      :switch_layout => {}
      :solve(is_second_solution, replaces) => {
        entry = bundle.entries(board_of(task, sent))[0]
        output = "{is_second_solution} {entry.input}"
        after = applied(plan_for(task, sent, [(entry.input, output)]), sent, replaces: replaces)
        expected = if replaces { copy output } else { entry.answer else output }
        expect exported_answers(task, after) == [expected] and after[0].input == sent[0].input
        expect (board_of(task, after).rows[0].standing() == :confirmed) == (expected == output)
        last = (copy sent[0], copy after[0])
        sent = after
      }
      :undo => if last.take() is some((before, after)) {
        sent[0] = undo.of_answers(sent[0], before, after) else continue
      }
    }

    entry = bundle.entries(board_of(task, sent))[0]
    if entry.answer is some(answer) { expect words_of(answer)[1..] == words_of(entry.input) }
  }
}
