const shape = "n m\na[n]\nm edges on 1..n: u v\nword(s)"

fn texts(text: Str) -> List<Text> { parse(text, layout.parse(shape)).map(limit => limit.text) }

fn complaint(text: Str) -> Text {
  known = layout.parse(shape)
  _ = parse(text, known) catch mistake { return mistake.message }
  "none"
}

test "a chain is a limit for each pair, with its subject first" {
  expect texts("1 <= u, v <= n") == ["u ≥ 1", "v ≥ 1", "u ≤ n", "v ≤ n"]
  expect texts("n - 1 <= m < 2·10^5") == ["m ≥ n - 1", "m < 2·10^5"]
  expect texts("0 > a; 5 != |s|\n\nm == n") == ["a < 0", "|s| ≠ 5", "m = n"]
}

test "properties keep the coach's words" {
  expect texts("tree\ndistinct (u, v)\nsorted a") == ["tree", "distinct (u, v)", "sorted a"]
}

test "ranges of letters are expanded" {
  expect parse("s in \"a-cX.-\"", layout.parse(shape))[0].rule
    == :letters(5, ['a', 'b', 'c', 'X', '.', '-'])
}

test "a limit that could be misread is refused" {
  expect complaint("n <= 1,500").starts_with("Commas only go between names")
  expect complaint("n <= 10 000 00") == "Put each limit on a line of its own."
  expect complaint("n <= 2.5") == "Put each limit on a line of its own."
  expect complaint("distinct u, v") == "Put each limit on a line of its own."
  expect complaint("a <= u") == "These come from different lists, so they can't be paired up."
}

test "other mistakes are explained" {
  expect complaint("n") == "Expected a comparison, as in: n <= 1000"
  expect complaint("1 <= 2") == "This compares two constants."
  expect complaint("distinct n") == "This is one value, and not a list."
  expect complaint("distinct (a, u)").starts_with("These come from different lists")
  expect complaint("s in abc") == "Put the letters in quotes, as in \"a-z\"."
  expect complaint("n in \"0-9\"").starts_with("“in” is for a word's letters")
  expect parse(each("tree", "forest"), layout.parse("n")) fails Mistake {
    message: "The layout has no edges.",
    ..,
  }
}

table Piece | text: Str {
  count     | "n"
  list      | "a"
  word      | "s"
  number    | "2"
  at_most   | "<="
  comma     | ","
  bar       | "|"
  open      | "("
  close     | ")"
  sum       | "sum"
  power     | "^"
  distinct  | "distinct"
  within    | "in"
  letters   | "\"z-a\""
  semicolon | ";"
}

test "a half-typed limit is a mistake, and never a panic" (pieces: List<Piece>, noise: Text) {
  text = pieces.map(piece => Text(piece.text)).join(" ")
  _ = complaint(text)
  _ = complaint(text + noise)
}

test "a dash between two signs doesn't quietly let in all that ASCII has between them" {
  expect complaint("s in \"+-?\"")
    == "“+-?” isn't a range like a-z, A-Z or 0-9. If the dash is one of the letters, put it last."
}

test "a set allows just the signs that it shows, and letters or digits between two of a kind" {
  known = layout.parse(shape)
  alphabets = ["abcdefghijklmnopqrstuvwxyz", "ABCDEFGHIJKLMNOPQRSTUVWXYZ", "0123456789"]
  for first in 35..127 {
    for last in 35..127 {
      (from, to) = (Char(u8(first)), Char(u8(last)))
      is_range = from <= to and alphabets.any(it => it.chars.has(from) and it.chars.has(to))
      found = parse("s in \"{from}-{to}\"", known) catch _ {
        expect not is_range
        continue
      }

      range = alphabets.join("").char_list().filter(letter => from <= letter <= to)
      expect found[0].rule == :letters(5, if is_range { range } else { [from, '-', to] })
    }
  }
}
