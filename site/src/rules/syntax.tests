fn texts(source: Str) -> List<Text> { split(source)[0].tokens.map(token => token.text) }

test "a statement's typography is understood" {
  expect texts("1 ≤ n ≤ 2·10^5") == ["1", "<=", "n", "<=", "2", "*", "10", "^", "5"]
  expect texts("200 000, 1_000_000, 2e5") == ["200000", ",", "1000000", ",", "2e5"]
}

test "only groups of three digits join a number" {
  expect texts("1 20 3000") == ["1", "20", "3000"]
  expect texts("3 edges") == ["3", "edges"]
}

test "comments and blank lines are skipped, but a quoted # is kept" {
  lines = split("# Roads\n\n  row in \".#\"  # walls\n")
  expect lines.map(line => (line.number, line.indent)) == [(3, 2)]
  expect lines[0].tokens.map(token => token.text) == ["row", "in", ".#"]
}

expect split("s in \"abc") fails Mistake { line: 1, start: 5, .. }
expect split("(".repeat(201)) fails Mistake { message: "This line is too long.", .. }
