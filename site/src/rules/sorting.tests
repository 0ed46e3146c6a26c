const first = Group.subtask(0)
const second = Group.subtask(1)
const third = Group.subtask(2)

test "a test goes in the first subtask that it fits, unless it was moved to another that it fits" {
  fates = sort([
    Candidate { text: "a", fits: [second, third] },
    Candidate { text: "b", fits: [second, third], moved_to: third },
    Candidate { text: "c", fits: [second, third], moved_to: first },
    Candidate { text: "d", fits: [], moved_to: first },
  ])

  expect fates == [:placed(second), :placed(third), :placed(second), :left_out]
}

test "of several copies, the first with an answer is kept" {
  plain = Candidate { text: "a", fits: [first] }
  answered = Candidate { ..plain, standing: :given }
  expect sort([plain, plain]) == [:placed(first), :duplicate(0)]
  expect sort([plain, answered, answered]) == [:duplicate(1), :placed(first), :duplicate(1)]
}

test "the first confirmed copy is kept over any other" {
  answered = Candidate { text: "a", fits: [first], standing: :given }
  confirmed = Candidate { ..answered, standing: :confirmed }
  expect sort([answered, confirmed, confirmed]) == [:duplicate(1), :placed(first), :duplicate(1)]
}

expect sort([]) == []

test "a sample is kept over a copy with as good an answer, unless both are confirmed" {
  kept = Standing.all.map(standing => {
    plain = Candidate { text: "a", fits: [:samples], standing }
    sort([plain, Candidate { ..plain, is_sample: true }]).find(:placed(:samples))
  })

  expect kept == [some(1), some(1), some(1), some(0)]
}
