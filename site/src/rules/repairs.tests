// Each suggestion's title, and the test as it would be, with a slash at the end of each line.
fn suggested(layout_text: Str, text: Str) -> List<Text> {
  shape = layout.parse(layout_text)
  _ = reading.read(shape, text) catch why {
    found = for_unreadable(shape, text, why)
    return found.map(repair => "{repair.title}: {repair.after.replace("\n", "/")}")
  }

  []
}

const list = "n\na[n]"
const roads = "n m\nm edges on 1..n: u v"

test "a count that's too high is lowered" {
  expect suggested(roads, "3 5\n1 2\n\n2 3") == ["Change m from 5 to 2: 3 2/1 2//2 3/"]
  expect suggested(list, "9\n1 2\n3") == ["Change n from 9 to 3: 3/1 2/3/"]
}

test "with too much data, either the count or the data may give way" {
  expect suggested(roads, "3 1\n1 2\n2 3")
    == ["Change m from 1 to 2: 3 2/1 2/2 3/", "Drop the last 2 values: 3 1/1 2/"]
}

test "the end isn't dropped if the surplus is further up" {
  expect suggested("n\na[n]\nk", "2\n5 6 7\n9") == ["Change n from 2 to 3: 3/5 6 7/9/"]
}

test "a count is solved for" {
  expect suggested("n\nn - 1 edges on 1..n: u v", "5\n1 2\n2 3")
    == ["Change n from 5 to 3: 3/1 2/2 3/"]
  expect suggested("n\na[2 * n]", "3\n1 2 3 4") == ["Change n from 3 to 2: 2/1 2 3 4/"]
  expect suggested("n\na[2 * n]", "3\n1 2 3") == []
}

test "if two blocks look alike, both counts are offered" {
  expect suggested("m q\nm lines: u v\nq lines: a b", "2 2\n1 2\n3 4\n5 6")
    == ["Change q from 2 to 1: 2 1/1 2/3 4/5 6/", "Change m from 2 to 1: 1 2/1 2/3 4/5 6/"]
}

test "counts are corrected in each case" {
  expect suggested("t\nt cases:\n  n\n  a[n]", "3\n3\n1 2\n2\n7 8 9")
    == ["Correct 3 counts: 2/2/1 2/3/7 8 9/"]
}

test "nothing is suggested that still couldn't be read" {
  expect suggested("n\na[n]\nb[n]", "2\n1 2\n3") == []
  expect suggested(roads, each("", "3 2\n1 2\n2", "3 1\n1 x")) == []
}

test "numbers are spelled out exactly" {
  expect suggested(list, "4\n[1e19, -10^2, 5.0, −3]") == [
    "Write “[1e19,” as “10000000000000000000”, and 3 more like it: 4/10000000000000000000 -100 5 -3/",
  ]
  expect suggested("word(s) k", "1e3 1e3") == ["Write “1e3” as “1000”: 1e3 1000/"]
  expect suggested(list, "1\n" + each("1,000", "1.000", "2.5", "1e-3")) == []
}

type Few = Int where 0 <= it <= 6

test "a wrong count of edges is always found" (edges: List<(Few, Few)>, declared: Few) {
  lines = edges.map(((u, v)) => "{u} {v}/").join("")
  found = suggested(roads + "\nk", "6 {declared}/{lines}4".replace("/", "\n"))
  expected = "Change m from {declared} to {edges.size}: 6 {edges.size}/{lines}4/"
  expect if declared == edges.size { found == [] } else { found.first() == expected }
}

test "any lines of numbers get only suggestions that can be read" (lines: List<List<Few>>) {
  text = lines.map(line => line.map(number => "{number}").join(" ")).join("\n")
  for layout_text in ["t\nt cases:\n  n m\n  n lines: a[m]\nq", "k a[k] z\nk - z lines: x\nb[z]"] {
    shape = layout.parse(layout_text)
    _ = reading.read(shape, text) catch why {
      for repair in for_unreadable(shape, text, why) { _ = reading.read(shape, repair.after) }
    }
  }
}

test "whatever its counts are, a test's repairs have different titles" (k: Few, m: Few, q: Few) {
  shape = layout.parse("k m q\na[k]\nm lines: u v\nq lines: x y")
  text = "{k} {m} {q}\n7 8 9\n" + "1 2\n".repeat(each(0..5))
  _ = reading.read(shape, text) catch why {
    titles = for_unreadable(shape, text, why).map(repair => copy repair.title)
    expect Set.of(titles).size == titles.size
  }
}

test "a corrected count is written in plain digits" {
  values = "7 ".repeat(12_000).trim_end()
  expect suggested(list, "12001\n{values}") == ["Change n from 12,001 to 12,000: 12000/{values}/"]
}
