// Splits what a coach pastes or drops into tests. Their text is kept exactly as it came.
import ./words { ended_lines, words_of }

const answer_endings: List<Text> = ["out", "ans", "ok"]

// The name is empty if none was given.
pub data Arrival { name: Text = "", input: Text = "", answer: Text = "" }

// A paste that can't safely be split, because of this line. Lines count from 1.
pub data Unclear { line: Size, message: Text }

// A line such as "=== ola" begins a test, and the line "--- answer" begins its answer. Nothing
// checks an answer later, so one that seems to run on into the next test is refused here.
pub fn from_paste(text: Str) -> List<Arrival> fails Unclear {
  var arrivals = List<Arrival>(), current = Arrival {}, is_in_answer = false
  for index, line in ended_lines(text) {
    match marker_in(line) {
      :test(name) => {
        arrivals.push(replace(edit current, Arrival { name }))
        is_in_answer = false
      }
      :answer if is_in_answer => fail Unclear {
        line: index + 1,
        message: "This is the test’s second answer. Is a “===” line missing?",
      }
      :answer if current.input.is_blank() => fail Unclear {
        line: index + 1,
        message: "This answer has no input above it.",
      }
      :answer => is_in_answer = true
      :nearly_test if is_in_answer => fail Unclear {
        line: index + 1,
        message: "To begin a test, write “=== name”. If this is part of an answer, add it as a file.",
      }
      else => if is_in_answer { current.answer.add(line) } else { current.input.add(line) }
    }
  }

  arrivals.push(current)
  arrivals.filter(arrival => not arrival.input.is_blank())
}

type Marker = test(name: Text) | answer | nearly_test | absent

// A grid's row such as "===#" is data, so a marker has to be a word by itself.
fn marker_in(line: Str) -> Marker {
  if not line.contains("===") and not line.contains("---") { return :absent }
  parts = words_of(line)
  match parts {
    ["===", ..] => :test(parts[1..].join(" "))
    ["---", word] if word.equals_no_case_ascii("answer") => :answer
    [first, ..] if first.starts_with("===") => :nearly_test
    else => :absent
  }
}

// A zero byte is valid UTF-8, but no text has one, while UTF-16 is full of them.
pub type FileText = Text where not it.has('\0')

pub data Dropped { name: Text, contents: FileText }

// `unpaired` has the names of the answers that no one input could be found for.
pub data NewTests { arrivals: List<Arrival>, unpaired: List<Text> }

// Each file is one test, or else the answer to the test of the same name, as a.out is to a.in.
pub fn from_files(files: [Dropped]) -> NewTests {
  inputs = files.filter(file => not is_answer(file.name))
  answers = files.filter(file => is_answer(file.name))
  var arrivals = inputs.map(file => Arrival { name: stem(file.name), input: file.contents })
  var unpaired = List<Text>()
  for answer in answers {
    name = stem(answer.name)
    is_clear = arrivals.count(arrival => arrival.name == name) == 1
      and answers.count(other => stem(other.name) == name) == 1

    if is_clear and edit arrivals.first_where(arrival => arrival.name == name) is some(arrival) {
      arrival.answer = answer.contents
    } else {
      unpaired.push(answer.name)
    }
  }

  NewTests { arrivals, unpaired }
}

pub fn stem(name: Str) -> Str { name.cut_last('.').0 }

pub fn is_answer(name: Str) -> Bool {
  answer_endings.has((name.cut_last('.').1 else "").lower_ascii())
}
