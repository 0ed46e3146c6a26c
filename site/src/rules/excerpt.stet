// Cuts a test down to what's worth drawing, since one may run to megabytes.
import ./submission { Repair }
import ./words

const max_bytes = 12_000
const lines_above = 8
const max_lines = 100
const max_words = 30
const context_words = 4

pub data Excerpt { text: Text, first_line: Size, is_whole: Bool }

// Begins just far enough down for a line to be in view. Lines count from 1.
pub fn showing(text: Str, line: Size) -> Excerpt {
  ended = words.with_newlines(text)
  var rest = ended[..]
  for _ in 1..line { rest = rest.cut('\n').1 else "" }

  // The lines above get at most half of the room.
  above = ended[..ended.size - rest.size]
  var first_line = line, size_above = 0
  for earlier in reverse above.split_inclusive('\n').list().last_items(lines_above) {
    if size_above + earlier.size > max_bytes / 2 { break }
    first_line -= 1
    size_above += earlier.size
  }

  shown = ended[above.size - size_above..].first_bytes(max_bytes)
  Excerpt { text: shown, first_line, is_whole: shown.size == ended.size }
}

// Puts a mark in place of each blank that a judge could object to.
pub fn with_blanks_shown(text: Str) -> Text {
  var shown = text.replace("\r", "\\r").replace("\t", "→")
  for mark in words.invisibles_in(text) { shown = shown.replace(mark, "°") }
  shown.replace(" ", "·")
}

// A word as it is and as it would be. Either is empty if its line is too short to have one there.
pub data Swap { before: Text, after: Text }

// A long line has only the words around its first change.
pub data ChangedLine { key number: Size, swaps: List<Swap>, is_whole: Bool }

// The first lines that a repair changes, and how many more there are.
pub data Change { lines: List<ChangedLine> = [], more: Int = 0 }

// Words are compared by position, where a general diff would pair a renumbered edge with whichever
// other one it now looks like. Blank lines are passed over, as moving line breaks removes them.
pub fn change_in(repair: Repair) -> Change {
  var change = Change {}, paired: Size = 0
  typed = words.lines_of(repair.before)
  repaired = words.lines_of(repair.after).filter(line => not line.is_empty())
  for index, before in typed {
    if before.is_empty() { continue }
    change.add(index + 1, before, repaired.get(paired) else [])
    paired += 1
  }

  for index in paired..repaired.size {
    change.add(typed.size + index - paired + 1, [], repaired[index])
  }

  change
}

fn Change.add(edit self, number: Size, before: [Text], after: [Text]) {
  if before == after { return }
  if @lines.size < max_lines { @lines.push(compare(number, before, after)) } else { @more += 1 }
}

fn compare(number: Size, before: [Text], after: [Text]) -> ChangedLine {
  longest = max(before.size, after.size)
  start = if longest <= max_words {
    0
  } else {
    max(before.common_prefix(after).size - context_words, 0)
  }

  size = min(longest - start, max_words)
  swaps = List.filled_by(size, at => Swap {
    before: before.get(start + at) else "",
    after: after.get(start + at) else "",
  })

  ChangedLine { number, swaps, is_whole: size == longest }
}
