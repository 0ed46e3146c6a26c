test "a paste with no markers is one test, kept as it came" {
  expect from_paste(" 1\r\n5 ") == [Arrival { input: " 1\r\n5 " }]
  expect from_paste(each("", " \n", "=== ola\n\n")) == []
}

test "markers separate tests and their answers" {
  expect from_paste("1 5\n=== ola 2\r\n2\n--- Answer\n7\n===\n3") == [
    Arrival { input: "1 5\n" },
    Arrival { name: "ola 2", input: "2\n", answer: "7\n" },
    Arrival { input: "3" },
  ]
}

test "a marker's line may end in any way that a test's can" {
  end = each("\u{b}", "\u{85}", "\u{2028}", "\u{2029}")
  expect from_paste("=== ola\n1\n=== kuba\n2\n--- answer\n7".replace("\n", end)) == [
    Arrival { name: "ola", input: "1{end}" },
    Arrival { name: "kuba", input: "2{end}", answer: "7" },
  ]
}

test "a grid's rows aren't taken for markers" {
  expect from_paste("===#\n---\n====\n") == [Arrival { input: "===#\n---\n====\n" }]
}

test "an answer isn't dropped for lack of an input, or run on into a mistyped marker" {
  expect from_paste("=== ola\n\n--- answer\n5") fails Unclear { line: 3, .. }
  expect from_paste("1 5\n--- answer\n5\n===kuba\n1 6") fails Unclear { line: 4, .. }
}

fn dropped(names: [Str]) -> NewTests {
  from_files(names.map(name => Dropped { name, contents: name }))
}

test "an answer joins the input of its name, whichever comes first" {
  found = dropped(["a.OUT", "b.txt", "a.in", "c.out", "plain"])
  expect found.unpaired == ["c.out"]
  expect found.arrivals == [
    Arrival { name: "b", input: "b.txt" },
    Arrival { name: "a", input: "a.in", answer: "a.OUT" },
    Arrival { name: "plain", input: "plain" },
  ]
}

test "an answer isn't guessed at when names clash" {
  expect dropped(["a.in", "a.txt", "a.out"]).unpaired == ["a.out"]
  expect dropped(["a.in", "a.out", "a.ans"]).unpaired == ["a.out", "a.ans"]
}

// A marker's blanks may be of any kind. Any other slip in one leaves a test inside an answer.
table Opening | line: Str            | is_sound: Bool {
  plain       | "=== t\n"            | true
  tab         | "===\tt\r\n"         | true
  unbreakable | "===\u{a0}t\u{a0}\n" | true
  joined_file | "\u{feff}=== t\n"    | true
  unspaced    | "===t\n"             | false
  long        | "===== t =====\n"    | false
  forgotten   | ""                   | false
}

table Divider | line: Str {
  plain       | "--- answer\n"
  spaced      | " ---  ANSWER \r\n"
  unbreakable | "---\u{a0}answer\u{200b}\n"
}

test "each pasted answer goes to its own input, or the paste is refused" (
  tests: List<(Opening, Divider)>,
) {
  var text = "", meant = List<Arrival>()
  for number, (marker, divider) in tests {
    text.add("{if number == 0 { Opening.plain.line } else { marker.line }}{number}\n")
    text.add("{divider.line}-{number}\n")
    meant.push(Arrival { name: "t", input: "{number}\n", answer: "-{number}\n" })
  }

  if tests.is_empty() or tests[1..].all(((marker, _)) => marker.is_sound) {
    expect from_paste(text) == meant
  } else {
    expect from_paste(text) fails Unclear { .. }
  }
}
