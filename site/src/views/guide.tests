import ../rules/problem { Problem }

test "the guide's examples, taken together, describe a task with no mistakes" {
  task = Problem {
    layout: layout_entries.map(it => copy it.example).join("\n"),
    limits: limit_entries.map(it => copy it.example).join("\n"),
  }

  expect task.compile() is :ready(_)
}
