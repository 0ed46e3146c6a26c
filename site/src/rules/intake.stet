// Splits what a coach pastes or drops into tests. Their text is kept exactly as it came.

const test_marker = "==="
const answer_marker = "--- answer"
const answer_endings: List<Text> = ["out", "ans", "ok"]

// The name is empty if none was given.
pub data Arrival { name: Text = "", input: Text = "", answer: Text = "" }

// A paste that can't safely be split, because of this line. Lines count from 1.
pub data Unclear { line: Size, message: Text }

// A line such as "=== ola" begins a test, and the line "--- answer" begins its answer.
pub fn from_paste(text: Str) -> List<Arrival> fails Unclear {
  var arrivals: List<Arrival> = [Arrival {}], is_in_answer = false
  for line in text.split_inclusive('\n') {
    if name_after_marker(line) is some(name) {
      arrivals.push(Arrival { name })
      is_in_answer = false
    } else if line.trim().equals_no_case_ascii(answer_marker) {
      is_in_answer = true
    } else if edit arrivals.last() is some(arrival) {
      if is_in_answer { arrival.answer.add(line) } else { arrival.input.add(line) }
    }
  }

  arrivals.filter(arrival => not arrival.input.is_blank())
}

// A grid's row such as "===#" is data, so the marker has to be a word by itself.
fn name_after_marker(line: Str) -> Str? {
  rest = try line.trim().strip_prefix(test_marker)
  if rest.is_empty() or rest.starts_with(" ") { rest.trim() } else { none }
}

pub data Dropped { name: Text, contents: Text }

// `unpaired` has the names of the answers that no one input could be found for.
pub data Paired { arrivals: List<Arrival>, unpaired: List<Text> }

// Each file is one test, or else the answer to the test of the same name, as a.out is to a.in.
pub fn from_files(files: [Dropped]) -> Paired {
  inputs = files.filter(file => not is_answer(file.name))
  answers = files.filter(file => is_answer(file.name))
  var arrivals = inputs.map(file => Arrival { name: stem(file.name), input: file.contents })
  var unpaired = List<Text>()
  for answer in answers {
    name = stem(answer.name)
    is_clear = arrivals.count(arrival => arrival.name == name) == 1
      and answers.count(other => stem(other.name) == name) == 1

    if is_clear and edit arrivals.first_where(arrival => arrival.name == name) is some(arrival) {
      arrival.answer = answer.contents
    } else {
      unpaired.push(answer.name)
    }
  }

  Paired { arrivals, unpaired }
}

fn stem(name: Str) -> Str { name.cut_last('.').0 }

fn is_answer(name: Str) -> Bool {
  answer_endings.has((name.cut_last('.').1 else "").lower_ascii())
}
