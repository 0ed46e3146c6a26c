fn files_of(given: [(Str, Str)]) -> List<Dropped> {
  given.map(((name, contents)) => Dropped { name, contents })
}

fn reasons(found: Pairing) -> List<(Text, Reason)> {
  found.unused.map(it => (it.files.join(" "), it.reason))
}

test "each file that can't be used has its reason, and doesn't hold up the rest" {
  found = pair_up(
    files_of([
      ("a.out", "1"), ("b.in", "1 1"), ("c.in", "2\n1 2"), ("c.out", ""),
      ("d.in", "1\n5"), ("d.out", "5"), ("e.in", "1 5\n"), ("e.out", "6"),
      ("f.in", "2\n7 8"), ("f.out", "15"), ("g.in", "3\n1 2 3"), ("g.out", "6"),
      ("f.out", "16"), ("g.in", "3\n1 2 3"), ("g.out", "6"),
    ]),
    ["g.exe", "g.exe"],
  )

  expect found.pairs == [Pair { files: ["g.in", "g.out"], input: "3 1 2 3", output: "6" }]
  expect reasons(found) == [
    ("g.exe", :not_text), ("a.out", :no_input), ("b.in", :no_output), ("c.in c.out", :blank_output),
    ("f.in f.out", :clashing_name), ("d.in d.out", :disputed), ("e.in e.out", :disputed),
  ]
}

test "a blank output disputes nothing, whichever blanks it has" {
  blank = each("", " \r\n", "\u{a0}\u{feff}\n")
  found = pair_up(files_of([("a.in", "1"), ("a.out", blank), ("b.in", "1"), ("b.OK", "5")]), [])
  expect found.pairs.map(pair => copy pair.output) == ["5"]
  expect reasons(found) == [("a.in a.out", :blank_output)]
}

test "outputs agree if they have the same words, in the same spelling" {
  (other, agrees) = each(("5\r\n 6 ", true), ("5 06", false), ("56", false), ("5 6 6", false))
  found = pair_up(files_of([("a.in", "1"), ("a.out", "5 6"), ("b.in", " 1"), ("b.out", other)]), [])
  expect found.pairs.size == if agrees { 2 } else { 0 }
}

test "a name clashes whatever its ending, and with a file that isn't text" {
  pair = files_of([("a.in", "1"), ("a.out", "5")])
  expect pair_up(pair + files_of([("a.ans", "5")]), []).pairs.size == 1
  expect reasons(pair_up(pair + files_of([("a.ans", "6")]), []))
    == [("a.in a.out a.ans", :clashing_name)]
  expect reasons(pair_up(pair + files_of([("a.in", "2")]), [])) == [("a.in a.out", :clashing_name)]
  expect reasons(pair_up(pair, ["a.out"])) == [("a.out", :not_text), ("a.in a.out", :clashing_name)]
}

expect pair_up([], []) == Pairing {}
