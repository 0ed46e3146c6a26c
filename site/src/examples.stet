// Tasks to try the page with. Their tests have the slips that students really make.
import ./rules/intake { Arrival }
import ./rules/problem { Problem }

pub table Example | label: Str {
  roads           | "Roads: a weighted graph"
  coins           | "Coins: cases with huge numbers"
  maze            | "Maze: a grid of letters"
}

pub fn Example.problem(self) -> Problem {
  match self {
    :roads => roads_problem()
    :coins => coins_problem()
    :maze => maze_problem()
  }
}

pub fn Example.tests(self) -> List<Arrival> {
  match self {
    :roads => roads_tests()
    :coins => coins_tests()
    :maze => maze_tests()
  }
}

// A new task begins with the commonest layout, and one subtask that takes every test.
pub fn blank_problem() -> Problem {
  var task = Problem { layout: "n\na[n]" }
  task.add_subtask(name: "Anything goes", points: 100)
  task
}

fn sent(name: Str, input: Str, answer: Str) -> Arrival {
  Arrival { name, input, answer: "{answer}\n" }
}

// The answer is the length of the shortest way from town 1 to town n.
fn roads_problem() -> Problem {
  var task = Problem {
    title: "Roads of Bajtocja",
    code: "dro",
    layout: "n m\nm edges on 1..n: u v w",
    limits: "2 <= n <= 1000\nm <= 2000\n1 <= w <= 10^18\nconnected\nsimple",
  }

  task.add_subtask(name: "A few towns", points: 15, limits: "n <= 8")
  task.add_subtask(name: "One long road", points: 20, limits: "path")
  task.add_subtask(name: "No cycles", points: 25, limits: "tree\nw <= 10^9")
  task.add_subtask(name: "Anything goes", points: 40)
  task
}

fn roads_tests() -> List<Arrival> {
  [
    sent("ola-triangle", "3 3\n1 2 4\n2 3 5\n1 3 10\n", "9"),
    sent("kuba-bowtie", "5  6 \r\n1 2 3\r\n2 3 1\r\n\r\n3 1\t7\r\n3 4 02\r\n4 5 +2\r\n5 3 9", "8"),
    sent(
      "zosia-cube",
      towns(8, (a, b) => if [1, 2, 4].has((a - 1) ^ (b - 1)) { 1 } else { none }),
      "3",
    ),
    sent("staś-far", "2 1\n1 2 1000000000000000000 \n", "1000000000000000000"),
    sent("janek-chain", towns(9, (a, b) => if b == a + 1 { a } else { none }), "36"),
    sent("marta-longest", chain(1000, "999999999999999999"), "998999999999999999001"),
    sent("iga-star", towns(12, (a, _) => if a == 1 { 7 } else { none }).trim_end(), "7"),
    sent(
      "piotr-binary",
      towns(31, (a, b) => if b / 2 == a { 600_000_000 } else { none }),
      "2400000000",
    ),
    sent(
      "hania-grid",
      towns(25, (a, b) => if b == a + 5 or (b == a + 1 and a % 5 != 0) { 1 } else { none }),
      "8",
    ),
    sent(
      "wojtek-wheel",
      towns(11, (a, b) => if a == 1 or b == a + 1 or b == a + 9 { 10 } else { none }),
      "10",
    ),
    sent("franek-first", "3 3\n1 2 4  2 3 5  1 3 10\n", "10"),
    sent("antek-square", "4 5\n1 2 3\n2 3 3\n3 4 3\n4 1 20\n", "9"),
    sent("lena-kite", "6 6\n0 1 2\n1 2 2\n2 0 2\n2 3 5\n3 4 1\n3 5 4\n", "11"),
    sent("tomek-islands", "6 6\n1 2 1\n2 3 1\n3 1 1\n4 5 1\n5 6 1\n6 4 1\n", "-1"),
    sent("basia-too-far", "3 2\n1 2 5\n2 3 1000000000000000001\n", "1000000000000000006"),
  ]
}

// `length` gives the road between two towns, if there is one.
fn towns(count: Int, length: fn(Int, Int) -> Int?) -> Text {
  var roads = List<Text>()
  for a in 1..=count {
    for b in a + 1..=count { roads.push("{a} {b} {length(a, b) else continue}\n") }
  }

  "{count} {roads.size}\n" + roads.join("")
}

fn chain(count: Int, length: Str) -> Text {
  "{count} {count - 1}\n" + List.filled_by(count - 1, i => "{i + 1} {i + 2} {length}\n").join("")
}

// The answer to each case is the sum of its coins.
fn coins_problem() -> Problem {
  var task = Problem {
    title: "Coins",
    code: "mon",
    layout: "t\nt cases:\n  n\n  a[n]",
    limits: "1 <= t <= 10\nn >= 1\nsum(n) <= 12\n1 <= a <= 10^30\ndistinct a",
  }

  task.add_subtask(name: "A permutation", points: 20, limits: "permutation a")
  task.add_subtask(name: "Fits 64 bits", points: 30, limits: "a < 2^63")
  task.add_subtask(name: "Anything goes", points: 50)
  task
}

fn coins_tests() -> List<Arrival> {
  [
    sent("ola-shuffled", "1\n12\n5 9 1 12 7 3 10 2 8 11 4 6\n", "78"),
    sent("kuba-two", "2\n3\n3 1 2\n\n4\n1 2  4 3", "6\n10"),
    sent("iga-edge", "1\n2\n9223372036854775807 1\n", "9223372036854775808"),
    sent("janek-over", "1\n2\n9223372036854775808 1\n", "9223372036854775809"),
    sent("zosia-huge", "1\n1\n1{"0".repeat(30)}\n", "1{"0".repeat(30)}"),
    sent("antek-python", "1\n3\n[1e9, 20, 300]\n", "1000000320"),
    sent("lena-extra", "1\n4\n8 16 32 64 128\n", "120"),
    sent("tomek-twins", "1\n4\n5 7 05 9\n", "26"),
  ]
}

// The answer is the number of free squares.
fn maze_problem() -> Problem {
  var task = Problem {
    title: "Maze",
    code: "lab",
    layout: "h w\nh lines: word(row)",
    limits: "1 <= h, w <= 8\n|row| = w\nrow in \".#\"",
  }

  task.add_subtask(name: "A corridor", points: 20, limits: "h = 1")
  task.add_subtask(name: "No walls", points: 30, limits: "row in \".\"")
  task.add_subtask(name: "Anything goes", points: 50)
  task
}

fn maze_tests() -> List<Arrival> {
  [
    sent("ola-corridor", "1 8\n..#..#..\n", "6"),
    sent("kuba-hall", "3 4 \r\n....\r\n....\r\n....", "12"),
    sent("iga-snake", "5 5\n.....\n####.\n.....\n.####\n.....\n", "17"),
    sent("antek-short", "4 3\n.#.\n...\n#..\n", "7"),
    sent("lena-ragged", "2 3\n.#.\n..\n", "4"),
    sent("tomek-door", "2 3\nS#.\n...\n", "5"),
  ]
}
