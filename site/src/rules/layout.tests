fn fields(text: Str) -> List<Text> {
  parse(text).names.fields.map(field => "{field.name} {field.kind.name} {field.scope}")
}

fn complaint(text: Str) -> Text {
  _ = parse(text) catch mistake { return "{mistake.line}: {mistake.message}" }
  "none"
}

test "the first two values of an edge are vertices" {
  text = "n m vertex(s)\nm edges on 1..n: u v w"
  expect fields(text)
    == ["n integer 0", "m integer 0", "s vertex 0", "u vertex 1", "v vertex 1", "w integer 1"]
  expect parse(text).edges?.range == "1..n"
}

test "an indented block repeats, and ends where the indent does" {
  text = "t\nt cases:\n  k a[k]\n  word(s)\nq"
  expect fields(text) == ["t integer 0", "k integer 1", "a integer 2", "s word 1", "q integer 0"]
  expect parse(text).names.parents == [0, 0, 1]
  expect parse(text).parts.size == 3
}

test "mistakes are explained, with their line" {
  expect complaint("") == "1: Name what the first line holds, as in: n m"
  expect complaint("n\n\nm lines: x") == "3: Nothing called m has been read."
  expect complaint("n\na[a]") == "2: Nothing called a has been read."
  expect complaint("t\nt cases: n\n  x") == "3: This doesn't line up with the lines above."
  expect complaint("n n") == "1: Something else is already called n."
  expect complaint("n\nn lines x") == "2: Something else is already called n."
  expect complaint("n\nm lines x") == "2: A repeat needs a colon, as in: n lines: x y"
  expect complaint("n\nn lines:") == "2: Say what repeats, after the colon or indented below."
  expect complaint("n a[n]\na lines: x")
    == "2: This has to be a single number that was read earlier."
  expect complaint("n a[n]\nb[sum(a)]")
    == "2: This has to be a single number that was read earlier."
  expect complaint("n\nn edges: u v") == "2: Say what the vertices are, as in: edges on 1..n"
  expect complaint("n\nn edges on 1..n: u") == "2: An edge begins with its two ends, as in: u v"
  expect complaint("n vertex(s)").starts_with("1: s is a vertex")
  expect complaint("tree") == "1: “tree” has a meaning of its own."
  expect complaint("2 edges on 1..2: a b\n2 edges on 1..2: c d")
    == "2: A layout can have only one graph."
}

table Piece | text: Str {
  name      | "n "
  other     | "u v "
  open      | "["
  close     | "]"
  lines     | "lines:"
  edges     | "edges on 1..n:"
  word      | "word("
  paren     | ")"
  number    | "2 "
  minus     | "-"
  bar       | "|"
  next_line | "\n"
  indented  | "\n  "
}

test "a half-typed layout is a mistake, and never a panic" (pieces: List<Piece>, noise: Text) {
  text = pieces.map(piece => Text(piece.text)).join("")
  _ = complaint(text)
  _ = complaint(text + noise)
}
