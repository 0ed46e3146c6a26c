expect [letters(0), letters(25), letters(26), letters(701), letters(702)]
  == ["a", "z", "aa", "zz", "aaa"]

test "each group counts its own names, and the eleventh's aren't the first's" {
  var namer = Namer("dro", 11)
  order: List<Group> = [:subtask(0), :samples, :subtask(10), :subtask(0), :samples]
  expect order.map(group => namer.next(group)) == ["dro1a", "dro0a", "dro11a", "dro1b", "dro0b"]
}
