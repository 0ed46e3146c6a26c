fn shown(a: Str, b: Str) -> List<Text> {
  (first, second) = first_between(a, b) else return []
  [first, second].map(it => "{it.line}: {it.before}[{it.word}]{it.after}")
}

expect shown("4", "5\n") == ["1: [4]", "1: [5]"]
expect shown("6", "6 \r\n") == [] and shown("1\u{a0}2", "\n1\r2") == []
expect shown("1 2 3 4\r\n5", "\n1\n2 33 4") == ["1: 1 2 [3] 4", "3: 2 [33] 4"]
expect shown("1\n2\n\n", "1\n2\n3") == ["2: 2[]", "3: [3]"]
expect shown("\u{a0}", "ż") == ["1: []", "1: [ż]"] and shown("aż", "aź") == ["1: [aż]", "1: [aź]"]

expect shown("9007199254740992", "9007199254740993")
  == ["1: [9007199254740992]", "1: [9007199254740993]"]

test "answers of 200,000 lines are shown at the one line that differs" {
  (above, below) = ("7 7\n".repeat(149_999), "7 7\n".repeat(50_000))
  expect shown("{above}7 8\n{below}", "{above}7 9\n{below}") == ["150000: 7 [8]", "150000: 7 [9]"]
}

test "a long line, or a long word, is cut down to the part that differs" {
  (row, digits) = ("1 ".repeat(500), "0".repeat(500))
  expect shown("{row}2 {row}", "{row}3")[0] == "1: …{"1 ".repeat(16)}[2]{" 1".repeat(16)}…"
  expect shown("5 {digits}1{digits} 5", "5 {digits}2 5")
    == ["1: […{"0".repeat(32)}1{"0".repeat(31)}…]", "1: […{"0".repeat(32)}2] 5"]
}

table Piece | text: Str {
  one       | "1"
  letter    | "ż"
  space     | " "
  odd_space | "\u{a0}"
  feed      | "\u{c}"
  newline   | "\n"
  carriage  | "\r"
}

// Each word with the number of its line.
fn numbered(text: Str) -> List<(Int, Text)> {
  var found = List<(Int, Text)>()
  for index, line in words.lines_of(text) {
    for word in line { found.push((index + 1, copy word)) }
  }

  found
}

test "the spots are at the first words that differ" (
  same: List<Piece>,
  ends: (List<Piece>, List<Piece>),
) {
  (a, b) = (text_of(same + ends.0), text_of(same + ends.1))
  at = words.words_of(a).common_prefix(words.words_of(b)).size
  spots = first_between(a, b)
  expect (spots is none) == (words.words_of(a) == words.words_of(b))
  (first, second) = spots else return
  for (text, found) in [(a, first), (b, second)] {
    if numbered(text).get(at) is some((line, word)) {
      expect found.line == line and (found.word == word or word.size > context_bytes)
    } else {
      expect found.word == "" and found.line == (numbered(text).last()?.0 else 1)
    }
  }
}

fn text_of(pieces: [Piece]) -> Text { pieces.map(piece => Text(piece.text)).join("") }
