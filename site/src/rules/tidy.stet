// Writes a test out as a judge wants it: the layout's lines, single spaces and plain numbers. No
// value changes, so none of this needs approval.
import ./reading { Reading, due_widths, unfinished }
import ./whole { Whole }
import ./words { has_values, have_same_value, is_word, widths_of }

pub table Fix  | label: Str {
  line_endings | "Windows line endings"
  bare_returns | "old Mac line endings"
  invisibles   | "invisible characters"
  spaces       | "stray spaces or tabs"
  blank_lines  | "stray blank lines"
  line_breaks  | "line breaks in the wrong places"
  spelling     | "plus signs or leading zeros"
  last_newline | "no newline at the end"
}

pub fn write(reading: Reading) -> Text {
  claim has_values(result, reading.words)
  claim widths_of(result) == due_widths(reading.slots)

  var text = ""

  // The proof keeps the text as its finished lines, and the one that's being written.
  spec var finished: [u8] = []
  spec var line: [u8] = []
  for i, word in reading.words {
    invariant text.size == 0 or text[text.size - 1].is_space()
    invariant has_values(text, reading.words[..i])
    invariant text == finished + line
      and not line.has('\n')
      and (line.size == 0 or line[line.size - 1] == ' ')
    invariant finished.size == 0 or finished[finished.size - 1] == '\n'
    invariant widths_of(finished) == due_widths(reading.slots[..i])
    invariant line.word_list().size == unfinished(reading.slots[..i])
    invariant (line.size == 0) == (unfinished(reading.slots[..i]) == 0)

    slot = reading.slots[i]
    spelled: Text = if slot.is_number { plainly(word) } else { word }
    blanks = slot.blanks()
    text.add(spelled)
    text.add(blanks)
    proof if slot.line_ends > 0 { ending_a_line(finished, line + spelled, slot.line_ends) }
    spec finished = if slot.line_ends > 0 { text.bytes } else { finished }
    spec line = if slot.line_ends > 0 { [] } else { line + spelled + " " }
  }

  text
}

proof fn ending_a_line(finished: [u8], line: [u8], breaks: Int) {
  require finished.size == 0 or finished[finished.size - 1] == '\n'
  require breaks > 0, not line.has('\n'), line.word_list().size > 0
  claim widths_of(finished + line + repeated_byte('\n', breaks))
    == widths_of(finished) + [line.word_list().size]

  words.widths_of_joined(finished + line + repeated_byte('\n', breaks - 1), [])
  if breaks > 1 {
    ending_a_line(finished, line, breaks - 1)
  } else if finished.size > 0 {
    words.widths_of_joined(finished[..finished.size - 1], line)
    words.widths_of_joined(finished[..finished.size - 1], [])
  }
}

// Drops a number's plus sign and leading zeros. Any other number is copied, digit for digit.
fn plainly(word: Str) -> Text {
  proved require is_word(word)
  claim is_word(result) and have_same_value(result, word)

  if not has_needless_start(word) { return word }
  (Whole.parse(word) else return word).digits()
}

fn has_needless_start(word: Str) -> Bool {
  word.starts_with("+") or word.starts_with("-0") or (word.starts_with("0") and word.size > 1)
}

// Lists the ways in which `tidied` differs from `text`.
pub fn fixes(text: Str, tidied: Str) -> List<Fix> {
  claim result.has(:line_breaks) == (words.typed_widths(text) != words.typed_widths(tidied))
  claim result.has(:spelling) == (words.words_of(text) != words.words_of(tidied))

  if text == tidied { return [] }
  (before, after) = (words.line_widths(text), words.line_widths(tidied))
  ended = words.with_newlines(text)
  Fix.all.filter(fix => match fix {
    :line_endings => text.contains("\r\n")
    :bare_returns => text.replace("\r\n", "").has('\r')
    :invisibles => not words.invisibles_in(text).is_empty()
    :spaces => ended.lines().any(line => has_stray_spaces(line))
    :blank_lines => words.line_count(text) - before.size != words.line_count(tidied) - after.size
    :line_breaks => before != after
    :spelling => words.words_of(text) != words.words_of(tidied)
    :last_newline => not ended.ends_with("\n")
  })
}

// Tidying adds no digit, and drops none but a number's leading zeros.
pub fn drops_zeros(text: Str, tidied: Str) -> Bool {
  text != tidied and text.count("0") != tidied.count("0")
}

fn has_stray_spaces(line: Str) -> Bool {
  line.trim().size != line.size or line.contains("  ") or line.has('\t') or line.has('\u{c}')
}
