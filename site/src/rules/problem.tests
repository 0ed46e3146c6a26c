test "the general limits begin with the one that the layout implies" {
  var task = Problem { layout: "n\n1 edges on 1..n: u v", limits: "n <= 9" }
  task.add_subtask(limits: "tree")
  :ready(rules) = task.compile() else panic("flawed")
  expect rules.general.map(limit => limit.text) == ["vertices in 1..n", "n ≤ 9"]
  expect rules.subtasks[0].map(limit => limit.text) == ["tree"]
}

test "a mistake in any subtask stops the whole description" {
  var task = Problem { layout: "n" }
  for limits in ["n <", "n <= 5", "m <= 5"] { task.add_subtask(limits: limits) }
  :flawed(flaws) = task.compile() else panic("ready")
  expect flaws.map(flaw => flaw.source) == [:subtask(1), :subtask(3)]
}

expect Problem { code: "Dro-2/.." }.file_prefix() == "dro"
expect Problem { code: "42" }.file_prefix() == "task"
