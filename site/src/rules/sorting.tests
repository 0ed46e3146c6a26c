test "a test goes in the first subtask that it fits, unless it's pinned to another that it fits" {
  fates = sort([
    Candidate { text: "a", fits: [1, 2] },
    Candidate { text: "b", fits: [1, 2], pinned_to: 2 },
    Candidate { text: "c", fits: [1, 2], pinned_to: 0 },
    Candidate { text: "d", fits: [], pinned_to: 0 },
  ])

  expect fates == [:placed(1), :placed(2), :placed(1), :left_out]
}

test "of several copies, the first with an answer is kept" {
  plain = Candidate { text: "a", fits: [0] }
  answered = Candidate { ..plain, has_answer: true }
  expect sort([plain, plain]) == [:placed(0), :duplicate(0)]
  expect sort([plain, answered, answered]) == [:duplicate(1), :placed(0), :duplicate(1)]
}

test "the first confirmed copy is kept over any other" {
  answered = Candidate { text: "a", fits: [0], has_answer: true }
  confirmed = Candidate { ..answered, is_confirmed: true }
  expect sort([answered, confirmed, confirmed]) == [:duplicate(1), :placed(0), :duplicate(1)]
}

expect sort([]) == []
