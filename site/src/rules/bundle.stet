// Makes the package that goes to the judge, with folders and names in the style of SIO2.
import json
import ./answers
import ./board { Board }
import ./checks
import ./groups { Group }
import ./meaning
import ./miscounts
import ./naming
import ./problem { Rules }
import ./reading
import ./remarks
import ./row { Row }
import ./tidy
import ./words { has_values, words_of }
import ./zip { Member }

// The board has placed this test wrongly, which would be a bug.
pub data Rejected { name: Text }

pub data Entry { file: Text, group: Group, input: Text, answer: Text? }

// This very text can be read, and satisfies the general limits and those of its subtask, if any.
spec fn is_within_limits(rules: Rules, group: Group, input: Str) -> Bool {
  reading.read(rules.layout, input) returns found
    and reading.are_filed(found.values, rules.layout, words_of(input))
    and meaning.has_vertices_in_range(found.values, rules.layout)
    and (every limit in rules.general { meaning.is_kept(found, rules.layout, limit) })
    and if group is :subtask(subtask) {
      subtask < rules.subtasks.size
        and every limit in rules.subtasks[subtask] { meaning.is_kept(found, rules.layout, limit) }
    }
}

// The lines that are exported are the ones that were typed, or else no other counts fit those.
spec fn has_one_reading(rules: Rules, typed: Str, exported: Str) -> Bool {
  words.widths_of(exported) == words.typed_widths(typed)
    or miscounts.no_counts_fit(rules.layout, typed)
}

// The entry has the row's name and group, the values that the coach has pasted or approved, and
// the answer, tidied, if that's fresh.
spec fn is_made_from(entry: Entry, row: Row) -> Bool {
  row.fate == :placed(entry.group)
    and row.file == entry.file
    and has_values(entry.input, words_of(row.submission.input))
    and if row.standing().is_fresh {
      row.submission.answer is :fresh(given)
        and entry.answer is some(answer)
        and answers.is_tidied_from(answer, given)
    } else {
      entry.answer is none
    }
}

// The board's reports are proved to be true, but this is the last chance to catch a fault, so they
// aren't used here. Each test is tidied afresh, and the text that comes out is checked again.
pub fn entries(board: Board) -> List<Entry> fails Rejected {
  spec placed = board.rows.filter(row => row.fate is :placed(_))

  // No test that the board shows as sorted can stop the export.
  claim never fails

  claim if succeeds {
    every entry in result { is_within_limits(board.rules, entry.group, entry.input) }
  }

  claim if succeeds {
    result.size == placed.size and every i, entry in result { is_made_from(entry, placed[i]) }
  }

  claim if succeeds {
    every i, entry in result {
      has_one_reading(board.rules, placed[i].submission.input, entry.input)
    }
  }

  // An answer that's the solution's goes only beside the words that the solution read.
  claim if succeeds {
    every i, entry in result {
      sent = placed[i].submission
      if entry.answer is not none and sent.backing.worked_out_for is some(solved) {
        solved.is_of(sent.input, entry.input)
      }
    }
  }

  // Each input is the text that the page showed, and looked in for unreached limits.
  claim if succeeds {
    every i, entry in result { entry.input == placed[i].report.tidied() }
  }

  // A sample earns no points, whichever copy of it is exported.
  claim if succeeds {
    every row in board.rows {
      if row.submission.is_sample and row.report.finding is :checked(checked) {
        every entry in result { entry.input != checked.tidied or entry.group == :samples }
      }
    }
  }

  // Group 0 has each ticked test that keeps the general limits, and nothing that isn't ticked.
  claim if succeeds {
    every row in board.rows {
      if row.submission.is_sample and row.report.fits(:samples) {
        any entry in result {
          entry.group == :samples and entry.input == row.report.tidied()
        }
      }
    }
  }

  claim if succeeds {
    every entry in result {
      entry.group != :samples or any row in board.rows {
        row.submission.is_sample and row.report.tidied() == entry.input
      }
    }
  }

  claim if succeeds {
    result.all_distinct(entry => entry.file) and every entry in result {
      naming.is_name_in(entry.file, board.problem.file_prefix(), entry.group)
    }
  }

  var found = List<Entry>()
  for row in board.rows.filter(row => row.fate is :placed(_)) {
    // The board's own claims say that the row will pass.
    prove row.report.is_true_of(board.rules, row.submission.input)
    prove row.fate is :placed(group) and row.report.fits(group) and row.file is not none
    found.push(certify(board.rules, row) else fail Rejected { name: row.submission.name })
  }

  found
}

fn certify(rules: Rules, row: Row) -> Entry? {
  claim if result is some(entry) { is_within_limits(rules, entry.group, entry.input) }
  claim if result is some(entry) { is_made_from(entry, row) }
  claim if result is some(entry) { has_one_reading(rules, row.submission.input, entry.input) }

  :placed(group) = row.fate else return none
  typed = reading.read(rules.layout, row.submission.input) catch _ { return none }
  if miscounts.doubt_about(rules.layout, row.submission.input, typed) is not none { return none }
  input = tidy.write(typed)
  found = reading.read_again(rules.layout, input, row.submission.input, typed) catch _ {
    return none
  }

  if not rules.general.all(limit => checks.satisfies(found, rules.layout, limit)) { return none }
  if group is :subtask(subtask) {
    own = try rules.subtasks.get(subtask)
    if not own.all(limit => checks.satisfies(found, rules.layout, limit)) { return none }
  }

  given = row.submission.answer.text()
  answer: Text? = if row.standing().is_fresh { answers.tidied(given) } else { none }
  Entry { file: try row.file, group, input, answer }
}

// No other module can make one of these.
pub type Package { pub readonly name: Text, pub readonly bytes: List<u8> }

pub type Archive = ready(Package) | rejected(name: Text) | too_large

// The member is the entry's input, or the answer to that input, under the entry's own name.
spec fn is_input_of(member: Member, folder: Str, entry: Entry) -> Bool {
  member.path == folder + "/in/" + entry.file + ".in" and member.contents == entry.input
}

spec fn is_answer_of(member: Member, folder: Str, entry: Entry) -> Bool {
  member.path == folder + "/out/" + entry.file + ".out" and entry.answer == member.contents
}

// After the scores and the report come all the entries' inputs and answers, and nothing else.
spec fn are_files_of(all: [Member], folder: Str, tests: [Entry]) -> Bool {
  all.size >= 2
    and all[0].path == folder + "/config.yml"
    and all[1].path == folder + "/report.txt"
    and (every entry in tests {
      any member in all { is_input_of(member, folder, entry) }
    })
    and (every entry in tests {
      entry.answer is none or any member in all { is_answer_of(member, folder, entry) }
    })
    and every member in all[2..] {
      any entry in tests {
        is_input_of(member, folder, entry) or is_answer_of(member, folder, entry)
      }
    }
}

pub fn archive(board: Board) -> Archive {
  claim result is not :rejected(_)
  claim if result is :too_large { members(board) returns all and not zip.has_room_for(all) }
  claim if result is :ready(package) {
    entries(board) returns tests
      and members(board) returns all
      and zip.has_just(package.bytes, all)
      and are_files_of(all, board.problem.file_prefix(), tests)
      and all.all_distinct(member => member.path)
  }

  files = members(board) catch rejected { return :rejected(rejected.name) }
  bytes = zip.write(files) else return :too_large
  :ready(Package { name: "{board.problem.file_prefix()}.zip", bytes })
}

fn members(board: Board) -> List<Member> fails Rejected {
  claim never fails
  claim if succeeds {
    entries(board) returns tests and are_files_of(result, board.problem.file_prefix(), tests)
  }

  // No file is overwritten by another when the package is unpacked.
  claim if succeeds { result.all_distinct(member => member.path) }

  folder = board.problem.file_prefix()
  var all: List<Member> = [
    Member { path: "{folder}/config.yml", contents: config(board) },
    Member { path: "{folder}/report.txt", contents: summary(board) },
  ]

  tests = entries(board)
  for at, entry in tests {
    invariant are_files_of(all, folder, tests[..at]) and all.all_distinct(member => member.path)

    all.push(Member { path: "{folder}/in/{entry.file}.in", contents: entry.input })
    if entry.answer is some(answer) {
      all.push(Member { path: "{folder}/out/{entry.file}.out", contents: answer })
    }
  }

  all
}

// A JSON string is a YAML string too.
fn config(board: Board) -> Text {
  var text = "title: {json.quote(board.problem.title)}\nscores:\n"
  for index, subtask in board.problem.subtasks { text.add("  {index + 1}: {subtask.points}\n") }
  text
}

// Says where each test came from, what was changed in it, and why any were left out.
fn summary(board: Board) -> Text {
  var exported = List<Text>(), left_out = List<Text>()
  for row in board.rows {
    name = row.submission.name
    if row.file is some(file) {
      exported.push("{file}: {name}{notes_on(row)}\n")
    } else {
      confirmation = if row.standing() == :confirmed { " Its answer is confirmed." } else { "" }
      left_out.push("{name}: {remarks.about(board, row)}{confirmation}\n")
    }
  }

  "Exported\n{exported.sorted().join("")}\nLeft out\n{left_out.join("")}"
}

fn notes_on(row: Row) -> Text {
  changes = row.submission.changes.map(change => "; {change}").join("")
  match row.standing() {
    :confirmed => changes + "; answer confirmed"
    :given => changes
    :stale => changes + "; STALE ANSWER, left out"
    :missing => changes + "; no answer"
  }
}
