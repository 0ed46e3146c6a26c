// Says why a test breaks a limit, or "ok".
fn verdict(layout_text: Str, limit_text: Str, text: Str) -> Text {
  shape = layout.parse(layout_text)
  found = reading.read(shape, text)
  for limit in limits.implied_by(shape) + limits.parse(limit_text, shape) {
    breach = find_breach(found, shape, limit)
    expect satisfies(found, shape, limit) == (breach is none)
    if breach is some(why) { return "{limit.text}: {why.message}" }
  }

  "ok"
}

const list = "n\na[n]"
const roads = "n m\nm edges on 1..n: u v"
const cases = "t\nt cases:\n  n\n  a[n]"

test "a bound is exact, however large it is" {
  expect verdict(list, "a <= 10^18", "2 5 1000000000000000000") == "ok"
  expect verdict(list, "a <= 10^18", "2 5 1000000000000000001")
    == "a ≤ 10^18: a is 1,000,000,000,000,000,001"
  expect verdict(list, "|a| < 10^30", "1 -{"9".repeat(30)}") == "ok"
  expect verdict(list, "|a| < 10^30", "1 -1{"0".repeat(30)}") != "ok"
  expect verdict("a b", "a * b <= 2^63", "4294967296 2147483649") != "ok"
}

test "a list is compared with a value that's read after it" {
  expect verdict("n\na[n]\nk", "a <= k", "2 3 9 8") == "a ≤ k: a is 9, and k is 8"
}

test "a limit that can't be worked out isn't satisfied" {
  expect verdict("a b", "a / b >= 0", "1 0") == "a / b ≥ 0: a / b can't be worked out"
}

test "each case is checked by itself, and a sum covers them all" {
  expect verdict(cases, "a <= n; distinct a; sorted a", "2  3 1 2 3  2 1 2") == "ok"
  expect verdict(cases, "a <= n", "2  3 1 2 3  2 1 3") == "a ≤ n: a is 3, and n is 2"
  expect verdict(cases, "distinct a", "2  1 7  2 8 8") == "distinct a: “8” appears twice"
  expect verdict(cases, "sum(n) <= 4", "2  3 1 2 3  2 1 2") == "sum(n) ≤ 4: sum(n) is 5"
}

test "values are distinct by what they mean" {
  expect verdict(list, "distinct a", "2 7 +07") == "distinct a: “7” appears twice"
  expect verdict("word(s)[2]", "distinct s", "7 07") == "ok"
  expect verdict("word(s)[2]", "distinct s", "ab ba") == "ok"
  expect verdict("3 lines: x y", "distinct (x, y)", "1 12  11 2  12 1") == "ok"
  expect verdict("3 lines: x y", "distinct (x, y)", "1 2  2 1  1 2")
    == "distinct (x, y): “1 2” appears twice"
}

test "orders" {
  expect verdict(list, "sorted a", "3 1 5 5") == "ok"
  expect verdict(list, "increasing a", "3 1 5 5") == "increasing a: 5 follows 5"
  expect verdict(list, "permutation a", "3 2 3 1") == "ok"
  expect verdict(list, "permutation a", "3 2 4 1") == "permutation a: 4 isn't in 1..3"
  expect verdict(list, "permutation a", "3 2 2 1") == "permutation a: “2” appears twice"
}

test "words" {
  expect verdict("n word(s)", "s in \"a-c\"; |s| = n", "4 abca") == "ok"
  expect verdict("n word(s)", "s in \"a-c\"", "4 abda") == "s in \"a-c\": it has “d”"
}

test "vertices have to be in the graph's range" {
  expect verdict(roads, "", "3 1 0 1") == "vertices in 1..n: u is 0"
  expect verdict(roads, "", "3 1 1 4") == "vertices in 1..n: v is 4, and the last vertex is 3"
  expect verdict("n\n1 edges on 0..n-1: u v\nvertex(s)", "connected", "2 0 1 1") == "ok"
  expect verdict("n\n1 edges on 0..n-1: u v\nvertex(s)", "", "2 0 1 2") != "ok"
}

test "shapes of a graph" {
  expect verdict(roads, "connected; tree; path; simple; acyclic", "3 2  3 1  1 2") == "ok"
  expect verdict(roads, "connected; tree; path", "1 0") == "ok"
  expect verdict(roads, "connected", "4 2  1 2  2 3") == "connected: it has 4 vertices and 2 edges"
  expect verdict(roads, "tree", "4 3  1 2  2 3  3 1") == "tree: vertex 4 is cut off from vertex 1"
  expect verdict(roads, "tree", "3 3  1 2  2 3  3 1") == "tree: it has 3 vertices and 3 edges"
  expect verdict(roads, "path", "3 3  1 2  2 3  3 1") == "path: it has 3 vertices and 3 edges"
  expect verdict(roads, "path", "4 3  1 2  2 3  2 4") == "path: it forks at vertex 2"
  expect verdict(roads, "simple", "2 2  1 2  2 1") == "simple: the edge 2–1 appears twice"
  expect verdict(roads, "simple", "2 1  2 2") == "simple: the edge 2–2 is a loop"
  expect verdict(roads, "acyclic", "3 3  1 2  2 3  1 3") == "ok"
  expect verdict(roads, "acyclic", "3 3  1 2  2 3  3 1") == "acyclic: it has a cycle"
}

test "a forest may be in pieces, and its range may be vast" {
  vast = "1000000000000000000 1  1 1000000000000000000"
  expect verdict(roads, "forest", each("5 3  1 2  3 2  4 5", "3 0", vast)) == "ok"
}

test "a forest has no cycle, even one that acyclic allows for its direction" {
  (text, is_acyclic) = each(
    ("5 3  1 2  2 3  1 3", true),
    ("2 1  1 1", false),
    ("2 2  1 2  2 1", false),
    ("2 2  1 2  1 2", true),
  )
  expect verdict(roads, "forest", text) == "forest: it has a cycle"
  expect (verdict(roads, "acyclic", text) == "ok") == is_acyclic
}

test "each case is a forest by itself" {
  graphs = "t\nt cases:\n  n m\n  m edges on 1..n: u v"
  expect verdict(graphs, "forest", "2  2 1  1 2  2 1  2 1") == "ok"
  expect verdict(graphs, "forest", "2  2 1  1 2  3 3  1 2  2 3  1 3") == "forest: it has a cycle"
}

test "a task that has a field called forest means what it did, and can have the limit too" {
  expect verdict("n\nn lines: word(forest)", "forest in \"T.\"; |forest| = n", "2 T. ..") == "ok"
  named = "forest m\nm edges on 1..forest: u v"
  expect verdict(named, "forest <= 2", "3 0") == "forest ≤ 2: forest is 3"
  expect verdict(named, each("forest", "forest; forest <= 2"), "2 1  1 1")
    == "forest: it has a cycle"
}

test "a graph's vertices may be very large integers" {
  (sparse, far) = ("m\nm edges on 1..10^20: u v", "9".repeat(20))
  expect verdict(sparse, "simple; acyclic; forest", "2  1 {far}  {far} 2") == "ok"
  expect verdict(sparse, "forest", "2  1 {far}  1 {far}") == "forest: it has a cycle"
  expect verdict(sparse, "acyclic", "2  1 {far}  {far} 1") == "acyclic: it has a cycle"
  expect verdict(sparse, "simple", "2  1 {far}  {far} 1").ends_with("999–1 appears twice")
  expect verdict(sparse, each("connected", "tree", "path"), "1  1 {far}") != "ok"
}

test "each case has a graph of its own" {
  trees = "t\nt cases:\n  n\n  n - 1 edges on 1..n: u v"
  expect verdict(trees, "tree", "3  2 1 2  1  3 1 2 2 3") == "ok"
  expect verdict(trees, "tree", "2  3 1 2 2 3  3 1 2 2 1")
    == "tree: vertex 3 is cut off from vertex 1"
}

test "a formula matches plain arithmetic" (a: i32, b: i32, c: i32) {
  is_true = i128(a) * i128(b) * i128(c) - i128(a) <= i128(b) * i128(b) + i128(c)
  expect (verdict("a b c", "a*b*c - a <= b^2 + c", "{a} {b} {c}") == "ok") == is_true
}

test "a vast graph with one edge is refused for not being connected" {
  (shape, vast) = (each("connected", "tree", "path"), each("1000000000000000000", "9".repeat(400)))
  expect verdict(roads, shape, "{vast} 1  1 {vast}")
    == "{shape}: it has too many vertices to connect with 1 edge"
}

type Label = Int where -2 <= it <= 4

// The first vertex is 1, and the last is n / d, so there may be none, or a vast number.
test "whatever keeps a graph from having its shape, the reason is true" (
  n: Label,
  is_vast: Bool,
  is_by_zero: Bool,
  ends: List<(Label, Label)>,
) {
  shape = layout.parse("n d m\nm edges on 1..n / d: u v")
  limit = limits.parse(each("connected", "tree", "path"), shape)[0]
  last: Int = if is_vast { n * 1_000_000_000_000_000_000 } else { n }
  edges = ends.map(((u, v)) => "{u} {v}").join(" ")
  found = reading.read(shape, "{last} {if is_by_zero { 0 } else { 1 }} {ends.size} {edges}")
  reason = find_breach(found, shape, limit)?.message else ""
  is_in_range = ends.all(((u, v)) => 1 <= min(u, v) and max(u, v) <= last)
  expect reason.contains("can't be worked out") == is_by_zero
  expect reason.contains("don't fit") == (not is_by_zero and not is_in_range)
  if reason.contains("too many") { expect last > ends.size + 1 }
  if reason.contains("ends before") { expect last < 1 }
}
