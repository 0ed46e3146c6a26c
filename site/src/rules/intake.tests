test "a paste with no markers is one test, kept as it came" {
  expect from_paste(" 1\r\n5 ") == [Arrival { input: " 1\r\n5 " }]
  expect from_paste(each("", " \n", "=== ola\n\n")) == []
}

test "markers separate tests and their answers" {
  expect from_paste("1 5\n=== ola 2\r\n2\n--- Answer\n7\n===\n3") == [
    Arrival { input: "1 5\n" },
    Arrival { name: "ola 2", input: "2\n", answer: "7\n" },
    Arrival { input: "3" },
  ]
}

test "a grid's rows aren't taken for markers" {
  expect from_paste("===#\n---\n====\n") == [Arrival { input: "===#\n---\n====\n" }]
}

fn dropped(names: [Str]) -> Paired {
  from_files(names.map(name => Dropped { name, contents: name }))
}

test "an answer joins the input of its name, whichever comes first" {
  found = dropped(["a.OUT", "b.txt", "a.in", "c.out", "plain"])
  expect found.unpaired == ["c.out"]
  expect found.arrivals == [
    Arrival { name: "b", input: "b.txt" },
    Arrival { name: "a", input: "a.in", answer: "a.OUT" },
    Arrival { name: "plain", input: "plain" },
  ]
}

test "an answer isn't guessed at when names clash" {
  expect dropped(["a.in", "a.txt", "a.out"]).unpaired == ["a.out"]
  expect dropped(["a.in", "a.out", "a.ans"]).unpaired == ["a.out", "a.ans"]
}
