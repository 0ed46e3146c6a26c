import ./helpers { list_problem, rules_of, submissions }

fn examined_by(task: Problem, sent: [Submission]) -> Reports {
  var found = Reports()
  found.keep_only(rules_of(task), sent)
  for it in sent { found.add(Examined(rules_of(task), it.input)) }
  found
}

test "reports outlast a new title, but not the test that they were for" {
  var task = list_problem()
  sent = submissions(["1 7", "3 1 2 3"])
  var found = examined_by(task, sent)
  task.title = "Totals"
  found.keep_only(rules_of(task), sent[1..])
  expect found.board(task, sent[1..])?.rows[0].file == "sum2a"
  expect not found.has("1 7") and found.board(task, sent) is none
}

test "a report by other limits is never used, even if it arrives late" {
  (before, sent) = (list_problem(), submissions(["1 7"]))
  after = Problem { ..before, limits: "a < 7" }
  var found = examined_by(before, sent)
  expect found.board(after, sent) is none
  found.keep_only(rules_of(after), sent)
  found.add(Examined(rules_of(before), "1 7"))
  expect not found.has("1 7")
  found.add(Examined(rules_of(after), "1 7"))
  expect found.board(after, sent)?.rows[0].status() == :outside_limits
}
