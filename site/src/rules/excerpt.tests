fn change(before: Str, after: Str) -> Change {
  change_in(Repair { title: "", reason: "", before, after })
}

fn told(line: ChangedLine) -> Text {
  "{line.number}: " + line.swaps.map(swap => "{swap.before}>{swap.after}").join(" ")
}

test "only the lines whose values differ are shown, word against word" {
  expect change(" 2  2\r\n0 1\n1 2\n\n9", "2 2\n1 2\n2 3\n").lines.map(told)
    == ["2: 0>1 1>2", "3: 1>2 2>3", "5: 9>"]
}

test "moving line breaks shows lines that grow, shrink, come and go" {
  expect change("4\n\n1 2 3\n2\n\n1 5\n", "4\n1 2 3 2\n1\n5\n").lines.map(told)
    == ["3: 1>1 2>2 3>3 >2", "4: 2>1", "6: 1>5 5>"]
  expect change("1 2 3\n", "1\n2\n3\n").lines.map(told) == ["1: 1>1 2> 3>", "2: >2", "3: >3"]
  expect change("1\n2\n", "1 2\n").lines.map(told) == ["1: 1>1 >2", "2: 2>"]
}

test "a value that moves to the end of a long line is in view" {
  start = "1 ".repeat(30)
  line = change(start + "\n8", start + "8").lines[0]
  expect not line.is_whole and told(line) == "1: 1>1 1>1 1>1 1>1 >8"
}

test "in a long line, the first change is in view" {
  start = "1 ".repeat(5000)
  line = change(start + "7", start + "8").lines[0]
  expect not line.is_whole and told(line) == "1: 1>1 1>1 1>1 1>1 7>8"
}

expect change("0\n".repeat(130), "1\n".repeat(130)).more == 30
expect with_blanks_shown("1 \t2\u{a0}\r\n") == "1·→2°\\r\n"
expect not showing("1".repeat(12_001), 1).is_whole and showing("1\n".repeat(9), 9).is_whole

expect showing("1\n".repeat(99) + "x", 100)
  == Excerpt { text: "1\n".repeat(8) + "x", first_line: 92, is_whole: false }

type Thousands = Int where 0 <= it <= 15

test "a line is in view under its own number, however long those above" (above: List<Thousands>) {
  text = above.map(size => "7".repeat(size * 1000) + "\n").join("") + "oops\n"
  part = showing(text, above.size + 1)
  expect part.text.lines().get(above.size + 1 - part.first_line) == "oops"
}
