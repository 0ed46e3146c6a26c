import ../rules/problem { Problem }

test "the guide's samples, taken together, describe a task with no mistakes" {
  task = Problem {
    layout: layout_entries.map(it => copy it.sample).join("\n"),
    limits: limit_entries.map(it => copy it.sample).join("\n"),
  }

  expect task.compile() is :ready(_)
}
