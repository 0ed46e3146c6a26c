// Writes a test out as a judge wants it: the layout's lines, single spaces and plain numbers. No
// value changes, so none of this needs approval.
import ./reading { Reading }
import ./whole { Whole }
import ./words { has_values, have_same_value, is_word }

pub table Fix  | label: Str {
  line_endings | "Windows line endings"
  invisibles   | "invisible characters"
  spaces       | "stray spaces or tabs"
  blank_lines  | "stray blank lines"
  line_breaks  | "line breaks in the wrong places"
  spelling     | "plus signs or leading zeros"
  last_newline | "no newline at the end"
}

pub fn write(reading: Reading) -> Text {
  claim has_values(result, reading.words)

  var text = ""
  for i, word in reading.words {
    invariant text.size == 0 or text[text.size - 1].is_space()
    invariant has_values(text, reading.words[..i])

    slot = reading.slots[i]
    spelled: Text = if slot.is_number { plainly(word) } else { word }
    blanks = slot.blanks()
    text.add(spelled)
    text.add(blanks)
  }

  text
}

// Drops a number's plus sign and leading zeros. Any other number is copied, digit for digit.
fn plainly(word: Str) -> Text {
  proved require is_word(word)
  claim is_word(result) and have_same_value(result, word)

  if not has_needless_start(word) { return word }
  (Whole.parse(word) else return word).digits()
}

fn has_needless_start(word: Str) -> Bool {
  word.starts_with("+") or word.starts_with("-0") or (word.starts_with("0") and word.size > 1)
}

// Lists the ways in which `tidied` differs from `text`.
pub fn fixes(text: Str, tidied: Str) -> List<Fix> {
  if text == tidied { return [] }
  (before, after) = (words.lines_of(text), words.lines_of(tidied))
  Fix.all.filter(fix => match fix {
    :line_endings => text.has('\r')
    :invisibles => words.invisible.any(mark => text.contains(mark))
    :spaces => text.lines().any(line => has_stray_spaces(line))
    :blank_lines => blank_count(before) != blank_count(after)
    :line_breaks => widths(before) != widths(after)
    :spelling => before.flatten() != after.flatten()
    :last_newline => not text.ends_with("\n")
  })
}

fn has_stray_spaces(line: Str) -> Bool {
  line.trim().size != line.size or line.contains("  ") or line.has('\t') or line.has('\u{c}')
}

fn blank_count(lines: [List<Text>]) -> Int { lines.count(line => line.is_empty()) }

fn widths(lines: [List<Text>]) -> List<Int> {
  lines.map(line => Int(line.size)).filter(width => width > 0)
}
