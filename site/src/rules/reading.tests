fn columns(layout_text: Str, text: Str) -> List<Text> {
  found = read(layout.parse(layout_text), text)
  found.values.columns.map(column => column.numbers.map(number => number.digits()).join(" "))
}

fn complaint(layout_text: Str, text: Str) -> Text {
  shape = layout.parse(layout_text)
  _ = read(shape, text) catch why { return "{words.line_of(text, why.position)}: {why.message}" }
  "none"
}

const graph = "n m\nm edges on 1..n: u v"

test "values are filed under their names, however the lines are broken" {
  text = each("3 2\n1 2\n2 3\n", "3 2 1\r\n\r\n2 2\t3", "\u{feff}3\u{a0}2\n1 2\n2 3")
  expect columns(graph, text) == ["3", "2", "1 2", "2 3"]
}

test "each case uses its own count" {
  expect columns("t\nt cases:\n  n\n  a[n - 1]", "3\n3\n7 8\n1\n\n2\n9\n")
    == ["3", "3 1 2", "7 8 9"]
}

test "the rows of a list are split by case, and an empty case has its run" {
  found = read(layout.parse("t\nt lines: n a[n]"), "3  2 7 8  0  1 9")
  expect found.values.runs(2).map(run => (run.start, run.end)) == [(0, 2), (2, 2), (2, 3)]
}

test "a word's value is its length in letters" { expect columns("word(s)", "żółć") == ["4"] }

test "what can't be read is explained, with its line" {
  expect complaint(graph, "") == "1: The input ends where n is due."
  expect complaint(graph, "3 2\n1 2\n2\n\n") == "3: The input ends where v is due."
  expect complaint(graph, "3 1\n1 2\n\n2 3")
    == "4: The layout ends here, but 2 values are left over."
  expect complaint(graph, "3 1\n1 x") == "2: v has to be an integer, but is “x”."
  expect complaint(graph, "3 -1") == "1: The count m is -1."
  expect complaint("n\na[6 / n]", "0") == "1: The count 6 / n can't be worked out."
}

test "an enormous count ends promptly" {
  expect complaint(graph, "3 1000000000000000000000\n1 2") == "2: The input ends where u is due."
  expect complaint("n m\nn lines: a[m]", "1000000000000000000 0")
    == "1: The count n asks for over a million empty rows."
}
