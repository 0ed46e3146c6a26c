// An expected answer as the judge gets it. It has no layout, and may be a drawing, so less of it is
// tidied than of an input.
import ./words

// Each line that was given is there, tidied, and ends in a newline.
pub spec fn is_tidied_from(exported: [u8], given: Str) -> Bool {
  (lines, typed) = (exported.parts('\n'), words.with_plain_blanks(given).lines())
  lines.size == typed.size + 1 and lines[typed.size].size == 0 and every i in 0..typed.size {
    is_tidied_line(lines[i], typed[i]) and reads_as(lines[i], typed[i])
  }
}

// Each blank has become a space, unless it was at the end of the line, and nothing else has
// changed.
spec fn is_tidied_line(line: [u8], typed: [u8]) -> Bool {
  line.size <= typed.size and line.last() != ' ' and every at, c in typed {
    if at < line.size {
      line[at] == if c.is_space() { ' ' } else { c }
    } else {
      c.is_space()
    }
  }
}

// A solution that prints the coach's words isn't failed for a blank that it can't see.
spec fn reads_as(line: [u8], typed: [u8]) -> Bool {
  line.word_list() == typed.word_list() and every c in line { c == ' ' or not c.is_space() }
}

pub fn tidied(given: Str) -> Text {
  claim is_tidied_from(result, given)

  plain = words.with_plain_blanks(given)
  typed = plain.lines()
  var text = ""
  for at, untidy in typed {
    invariant text.parts('\n').size == at + 1 and text.parts('\n')[at].size == 0
    invariant every i, line in text.parts('\n')[..at] {
      is_tidied_line(line, typed[i]) and reads_as(line, typed[i])
    }

    line = tidied_line(untidy)
    proof adding_a_line(text, line)
    text.add("{line}\n")
  }

  text
}

proof fn adding_a_line(text: [u8], line: [u8]) {
  spec lines = text.parts('\n')

  require lines[lines.size - 1].size == 0, not line.has('\n')

  claim (text + line + "\n").parts('\n') == lines[..lines.size - 1] + [line, []]

  if text.size > 0 { parts_join(text[..text.size - 1], '\n', []) }
}

fn tidied_line(typed: Str) -> Text {
  proved require not typed.has('\n')
  claim is_tidied_line(result, typed) and reads_as(result, typed)

  line = typed.trim_end().replace("\t", " ").replace("\u{c}", " ").replace("\r", " ")
  proof has_the_same_words(line, typed)
  line
}

proof fn has_the_same_words(line: [u8], typed: [u8]) {
  require is_tidied_line(line, typed)
  claim line.word_list() == typed.word_list()
  decreases line.size

  spec start = line.word_start(0)
  if start < line.size {
    spec end = line.word_end(start + 1)
    has_the_same_words(line[end..], typed[end..])
  }
}
