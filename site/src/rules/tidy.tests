import ./layout

fn tidied(layout_text: Str, text: Str) -> Text {
  write(reading.read(layout.parse(layout_text), text))
}

fn fixes_in(text: Str) -> List<Fix> { fixes(text, tidied("n\na[n]", text)) }

test "a test gets the layout's lines, single spaces and plain numbers" {
  expect tidied("n m\nm edges on 1..n: u v", " 03  2 +1\r\n\r\n2 2\t3") == "3 2\n1 2\n2 3\n"
  expect tidied("a[4]", "-0 -007 0 000") == "0 -7 0 0\n"
}

test "an invisible character parts two values, and never joins them" {
  expect tidied("a b", "1{each("\u{a0}", "\u{200b}", "\u{feff}")}2") == "1 2\n"
}

test "a narrow space or a vertical tab isn't exported as part of a word" {
  expect tidied("word(s)", "abc\u{202f}\n") == "abc\n"
  expect tidied("word(s) word(t)", "abc\u{b}def") == "abc def\n"
}

test "a word keeps its leading zeros" { expect tidied("word(s) n", "007 007") == "007 7\n" }

test "an empty list keeps its line" { expect tidied("n\na[n]\nq", "0 5") == "0\n\n5\n" }

test "a very large integer keeps every digit" {
  digits = "9007199254740993".repeat(500)
  expect tidied("a b", "{digits}  +00{digits}") == "{digits} {digits}\n"
}

test "each kind of fix is named, and only if it was made" {
  expect fixes_in("2\n5 6\n") == []
  expect fixes_in("0\n\n") == []
  expect fixes_in("2\r\n5 6\r\n") == [:line_endings]
  expect fixes_in("2\r5 6\r") == [:bare_returns]
  expect fixes_in(each("2\n5\u{a0}6\n", "2\u{2028}5 6\u{b}")) == [:invisibles]
  expect fixes_in(each("2 \n5 6\n", "2\n5  6\n", "2\n5\t6\n")) == [:spaces]
  expect fixes_in("2\n\n5 6\n") == [:blank_lines]
  expect fixes_in("2 5\n6\n") == [:line_breaks]
  expect fixes_in("2\n+5 6\n") == [:spelling]
  expect fixes_in("2\n5 6") == [:last_newline]
}

table Gap     | text: Str {
  space       | " "
  tab         | "\t"
  line        | "\n"
  windows     | " \r\n"
  unbreakable | "\u{a0}"
}

test "any spacing is tidied to the same text, and is reported" (numbers: List<(i128, Gap)>) {
  var messy = "{numbers.size}\n"
  for (number, gap) in numbers { messy.add("{number}{gap.text}") }
  clean = "{numbers.size}\n" + numbers.map(((number, _)) => "{number}").join(" ") + "\n"
  expect tidied("n\na[n]", messy) == clean
  expect fixes_in(messy).is_empty() == (messy == clean)
}
