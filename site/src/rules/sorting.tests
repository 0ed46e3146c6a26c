const first = Group.subtask(0)
const second = Group.subtask(1)
const third = Group.subtask(2)

test "a test goes in the first subtask that it fits, unless it was moved to another that it fits" {
  fates = sort([
    Candidate { text: "a", fits: [second, third] },
    Candidate { text: "b", fits: [second, third], moved_to: third },
    Candidate { text: "c", fits: [second, third], moved_to: first },
    Candidate { text: "d", fits: [], moved_to: first },
  ])

  expect fates == [:placed(second), :placed(third), :placed(second), :left_out]
}

test "of several copies, the first with an answer is kept" {
  plain = Candidate { text: "a", fits: [first] }
  answered = Candidate { ..plain, has_answer: true }
  expect sort([plain, plain]) == [:placed(first), :duplicate(0)]
  expect sort([plain, answered, answered]) == [:duplicate(1), :placed(first), :duplicate(1)]
}

test "the first confirmed copy is kept over any other" {
  answered = Candidate { text: "a", fits: [first], has_answer: true }
  confirmed = Candidate { ..answered, is_confirmed: true }
  expect sort([answered, confirmed, confirmed]) == [:duplicate(1), :placed(first), :duplicate(1)]
}

expect sort([]) == []
