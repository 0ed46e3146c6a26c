// submission.tests and matching.tests try each Undo beside the step that it takes back, and
// history.tests draws whole histories.

fn edited_and_typed_back(sent: Submission) -> Submission {
  var now = sent
  now.rewrite(" {sent.input}")
  now.rewrite(sent.input)
  now
}

test "an edit that's typed back holds up the Undo of answers, but not that of a restore" {
  first = Submission(1, "ola", "1 5")
  var solved = copy first
  solved.take_answer("5", :as_typed)
  expect of_answers(solved, first, solved) == first
  expect of_answers(edited_and_typed_back(solved), first, solved) is none

  var edited = copy first
  edited.rewrite("1 6")
  expect of_restore(edited_and_typed_back(first), edited) == edited
}
