import ./helpers { list_problem, rules_of }

fn checked(input: Str) -> Checked {
  examine(rules_of(list_problem()), input).checked() else panic("unreadable")
}

test "a test is tidied, and judged for every subtask" {
  found = checked("3\r\n\r\n 7 60  9")
  expect found.tidied == "3\n7 60 9\n" and found.summary == "n=3"
  expect all_met(found.general)
  expect found.subtasks.map(own => (own[0].breach else "", own[0].line else 0))
    == [("n is 3", 1), ("9 follows 60", 2), ("a is 60", 2)]
}

test "the nearest value to each bound is noted, and a strict bound is one nearer" {
  found = checked("2\n7 60")
  expect found.general.map(verdict => verdict.approach?.gap.to_int() else -1) == [1, 3, 7, 40]
  expect found.subtasks[0][0].approach
    == Approach { value: :small(2), extreme: :small(2), gap: :small(0) }
}

test "an unreadable test has its line, and its repairs" {
  found = examine(rules_of(list_problem()), "3\n\n7 60")
  expect found.finding == :unreadable(3, "The input ends where a is due.")
  expect found.repairs.map(repair => repair.title) == ["Change n from 3 to 2"]
}

table Word    | text: Str {
  zero        | "0"
  one         | "1"
  two         | "2"
  three       | "3"
  negative    | "-1"
  padded      | "+02"
  largest_int | "9223372036854775807"
  huge        | "100000000000000000000"
  power       | "1e1"
  letters     | "ż#"
}

const odd_problems: List<(Text, Text)> = [
  ("n m\nm edges on 1..n: u v\nvertex(s)", "connected; path; simple; acyclic; u ^ v <= n / m"),
  ("t\nt cases:\n  a b\n  t edges on a..b: u v", "tree; distinct (u, v); sum(u) > t"),
  ("word(s) k\n|s| lines: a[k] z", "permutation a; sorted z; a % z < k; s in \"0-9\""),
  ("n\nword(w)[n - 1]", "distinct w; |w| >= n"),
]

test "whatever a student sends gets a report, and tidying it again changes nothing" (
  lines: List<List<Word>>,
) {
  input = lines.map(line => line.map(word => Text(word.text)).join(" ")).join("\n")
  for (layout, limits) in odd_problems {
    rules = rules_of(problem.Problem { layout, limits })
    found = examine(rules, input)
    for repair in found.repairs { expect words.words_of(repair.after) != words.words_of(input) }
    first = found.checked() else continue
    again = examine(rules, first.tidied).checked() else panic("the tidied test can't be read")
    expect again == Checked { ..first, wording: :as_typed, fixes: [], has_lost_zeros: false }
  }
}

test "a breach in a later case is blamed on its own line" {
  layout = "t\nt cases:\n  n\n  n edges on 1..3: u v"
  rules = rules_of(problem.Problem { layout, limits: "distinct u; sorted v; simple" })
  found = examine(rules, "2  2 1 2 2 3  3 1 3 1 2 2 1").checked() else panic("unreadable")
  expect found.general[1..].map(verdict => verdict.line else 0) == [7, 7, 8]
}
