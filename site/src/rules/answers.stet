// An expected answer as the judge gets it. It has no layout, and may be a drawing, so less of it is
// tidied than of an input.
import ./words

// Each line that was given is there, tidied, and ends in a newline.
pub spec fn is_tidied_from(exported: [u8], given: Str) -> Bool {
  (lines, typed) = (exported.parts('\n'), words.with_plain_blanks(given).line_list())
  lines.size == typed.size + 1 and lines[typed.size].size == 0 and every i in 0..typed.size {
    is_tidied_line(lines[i], typed[i]) and reads_as(lines[i], typed[i])
  }
}

// Each blank has become a space, unless it was at the end of the line, and nothing else has
// changed.
spec fn is_tidied_line(line: [u8], typed: [u8]) -> Bool {
  line.size <= typed.size and line.last() != ' ' and every at, c in typed {
    if at < line.size {
      line[at] == if c.is_space() { ' ' } else { c }
    } else {
      c.is_space()
    }
  }
}

// A solution that prints the coach's words isn't failed for a blank that it can't see.
spec fn reads_as(line: [u8], typed: [u8]) -> Bool {
  line.word_list() == typed.word_list() and every c in line { c == ' ' or not c.is_space() }
}
