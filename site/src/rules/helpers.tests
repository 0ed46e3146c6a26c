import crc
import ./board { Board }
import ./problem { Problem, Rules }
import ./report
import ./submission { Submission }

// A list of up to 5 numbers from 0 to 100, with three subtasks.
pub fn list_problem() -> Problem {
  var task = Problem {
    title: "Sums",
    code: "sum",
    layout: "n\na[n]",
    limits: "1 <= n <= 5\n0 <= a <= 100",
  }

  task.add_subtask(name: "Short", points: 20, limits: "n < 3")
  task.add_subtask(name: "Sorted", points: 30, limits: "sorted a")
  task.add_subtask(name: "Small", points: 50, limits: "a <= 50")
  task
}

// Ways to type a list of one. The first three are exported alike, unless the layout keeps zeros.
pub table Typed | input: Str {
  plain         | "1\n7\n"
  spaced        | "1\n 7\n"
  padded        | "1\n07\n"
  other         | "1\n8\n"
}

pub fn rules_of(task: Problem) -> Rules {
  :ready(rules) = task.compile() else panic("the description has a mistake")
  rules
}

// Tests called "0", "1" and so on, with no answers.
pub fn submissions(inputs: [Str]) -> List<Submission> {
  List.filled_by(inputs.size, id => Submission(id, "{id}", inputs[id]))
}

pub fn board_of(task: Problem, sent: [Submission]) -> Board {
  rules = rules_of(task)
  Board(task, rules, sent.map(it => (copy it, report.examine(rules, it.input))))
}

// What a mistake in the cache would give: a board whose one test has the report of another input.
pub fn misled_board(task: Problem, input: Str, reported: Str) -> Board {
  rules = rules_of(task)
  Board(task, rules, [(Submission(0, "0", input), report.examine(rules, reported))])
}

// Reads an archive as an unzipper does, by following the directory at its end.
pub fn unzip(archive: [u8]) -> Map<Text, Text> {
  end = archive.size - 22
  expect archive.le32(end) == 0x06054b50
  var files = Map<Text, Text>(), entry = long_at(archive, end + 16)
  for _ in 0..short_at(archive, end + 10) {
    header = long_at(archive, entry + 42)
    expect archive.le32(entry) == 0x02014b50 and archive.le32(header) == 0x04034b50
    path = archive[entry + 46..][..short_at(archive, entry + 28)]
    contents = archive[header + 30 + path.size..][..long_at(archive, entry + 24)]
    expect archive.le32(entry + 16) == crc.crc32(0, contents)
    files[path.utf8_lossy()] = contents.utf8_lossy()
    entry += 46 + path.size
  }

  expect entry == end
  files
}

fn short_at(bytes: [u8], at: Int) -> Int { bytes.le16(at) else panic("the archive is cut short") }

fn long_at(bytes: [u8], at: Int) -> Int { bytes.le32(at) else panic("the archive is cut short") }
