expect [letters(0), letters(25), letters(26), letters(701), letters(702)]
  == ["a", "z", "aa", "zz", "aaa"]

test "each subtask counts its own names, and the eleventh's aren't the first's" {
  var namer = Namer("dro", 11)
  expect [namer.next(0), namer.next(10), namer.next(0)] == ["dro1a", "dro11a", "dro1b"]
}
