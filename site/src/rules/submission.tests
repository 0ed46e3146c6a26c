const recount = Repair { title: "Recount", reason: "", before: "3\n5 6", after: "2\n5 6\n" }

fn sample() -> Submission { Submission(1, "ola", "3\n5 6", answer: "11") }

test "an approved repair changes the input, and makes the answer stale" {
  var sent = sample()
  expect sent.approve(recount)
  expect sent.input == "2\n5 6\n" and sent.answer == :stale("11") and sent.changes == ["Recount"]
}

test "a repair for an older input is refused" {
  var sent = sample()
  sent.rewrite("3\n5 6 7")
  expect not sent.approve(recount)
  expect sent.input == "3\n5 6 7"
}

test "an edit makes the answer stale only if it changes a value" {
  var sent = sample()
  sent.rewrite("3 5  6\n")
  expect sent.answer == :fresh("11")
  sent.rewrite("3 56\n")
  expect sent.answer == :stale("11")
}

test "restoring brings back the first answer, and not one for a later input" {
  var sent = sample()
  _ = sent.approve(recount)
  sent.give_answer("12", recount.after)
  sent.rewrite("1 5")
  sent.restore()
  expect sent == sample()
}

test "a stale answer is still stale after being saved" {
  var sent = sample()
  _ = sent.approve(recount)
  expect json.decode<Submission>(json.encode(sent)) == sent
}

expect Submission(1, "ola", "1", answer: " \n").answer == :missing
