// A test is a run of words with blanks between them, which is how a solution's `cin` sees it.

// Word processors end lines with these.
const odd_line_ends: List<Text> = ["\u{b}", "\u{85}", "\u{2028}", "\u{2029}"]

// Copying from a web page or an editor brings these along, and they look like blanks or nothing.
const odd_spaces: List<Text> = [
  "\u{a0}", "\u{1680}", "\u{2000}", "\u{2001}", "\u{2002}", "\u{2003}", "\u{2004}", "\u{2005}",
  "\u{2006}", "\u{2007}", "\u{2008}", "\u{2009}", "\u{200a}", "\u{200b}", "\u{200c}", "\u{200d}",
  "\u{202f}", "\u{205f}", "\u{2060}", "\u{3000}", "\u{feff}",
]

// Those of the odd spaces and line ends that the text has. Nearly every test is ASCII, and long.
pub fn invisibles_in(text: Str) -> List<Text> {
  if text.bytes.is_ascii() and not text.has('\u{b}') { return [] }
  (odd_line_ends + odd_spaces).filter(mark => text.contains(mark))
}

// Adds a newline wherever a line ends without one, as after a bare carriage return.
pub fn with_newlines(text: Str) -> Text {
  var ended = text.replace("\r", "\r\n").replace("\r\n\n", "\r\n")
  for mark in invisibles_in(text) {
    if odd_line_ends.has(mark) { ended = ended.replace(mark, "{mark}\n") }
  }

  ended
}

// Each line with its own ending, except that a bare carriage return gains a newline.
pub fn ended_lines(text: Str) -> List<Text> {
  with_newlines(text).split_inclusive('\n').list().map(line => {
    bare = line.trim_suffix("\n")
    Text(if odd_line_ends.any(mark => bare.ends_with(mark)) { bare } else { line })
  })
}

// Leaves only ASCII's blanks, and a newline at the end of each line that has an ending.
pub fn with_plain_blanks(text: Str) -> Text {
  var plain = with_newlines(text)
  for mark in invisibles_in(text) { plain = plain.replace(mark, " ") }
  plain
}

pub spec fn is_word(word: [u8]) -> Bool {
  word.size > 0 and every c in word { not c.is_space() }
}

// Two words have the same value if they're the same, or spell the same integer, as 7 and +007 do.
pub spec fn have_same_value(a: [u8], b: [u8]) -> Bool {
  a == b or (parsed_int(a) is not none and parsed_int(a) == parsed_int(b))
}

// `text` has these values and no others, in this order.
pub spec fn has_values(text: [u8], values: [Text]) -> Bool {
  found = text.word_list()
  found.size == values.size and every i, value in values { have_same_value(found[i], value) }
}

pub fn words_of(text: Str) -> List<Text> {
  spec typed = with_plain_blanks(text).word_list()
  claim result.size == typed.size and every i, word in result { word == typed[i] }
  claim every word in result { is_word(word) }

  plain_words(with_plain_blanks(text))
}

fn plain_words(text: Str) -> List<Text> {
  claim result.size == text.word_list().size
  claim every i, word in result { word == text.word_list()[i] }
  claim every word in result { is_word(word) }

  text.words().list().map(word => Text(word))
}

// The words of each line, including the blank lines.
pub fn lines_of(text: Str) -> List<List<Text>> {
  with_plain_blanks(text).lines().map(line => plain_words(line))
}

// How many words each line has, leaving out the blank lines.
pub spec fn widths_of(text: [u8]) -> [Int] { filled_widths(text.parts('\n')) }

spec fn filled_widths(lines: [List<u8>]) -> [Int] {
  lines.map(line => line.word_list().size).filter(width => width > 0)
}

// The widths as the coach sees them, to whom an invisible character is a blank.
pub spec fn typed_widths(text: Str) -> [Int] { widths_of(with_plain_blanks(text)) }

pub proof fn widths_of_joined(first: [u8], rest: [u8]) {
  claim widths_of(first + "\n" + rest) == widths_of(first) + widths_of(rest)

  parts_join(first, '\n', rest)
}

pub fn line_widths(text: Str) -> List<Size> {
  claim result.map(width => Int(width)) == typed_widths(text)

  plain = with_plain_blanks(text)
  var widths = List<Size>()
  for line in plain.split('\n') {
    invariant widths.map(width => Int(width)) + filled_widths(_rest.remaining()) == widths_of(plain)

    var width: Size = 0
    for _ in line.words() {
      invariant width + _rest.remaining().size == line.word_list().size

      width += 1
    }

    if width > 0 { widths.push(width) }
  }

  widths
}

pub fn line_count(text: Str) -> Int { with_plain_blanks(text).lines().size }

pub fn join_lines(lines: [List<Text>]) -> Text {
  lines.map(words => words.join(" ") + "\n").join("")
}

// Replaces the words at some positions, or drops those that become empty, and keeps the lines.
pub fn with_replaced(text: Str, replacements: Map<Size, Text>) -> Text {
  var lines = lines_of(text), position: Size = 0
  for edit line in lines {
    for edit word in line {
      if replacements.get(position) is some(replacement) { word = replacement }
      position += 1
    }

    line.retain(word => not word.is_empty())
  }

  join_lines(lines)
}

// The line that has the word at this position, counting from 1. Past the end, it's the last line.
pub fn line_of(text: Str, position: Size) -> Size {
  var seen = 0, line: Size = 1
  for index, words in lines_of(text) {
    if words.is_empty() { continue }
    line = index + 1
    seen += words.size
    if seen > position { break }
  }

  line
}

// A word as a message quotes it.
pub fn quoted(word: Str) -> Text {
  start = word.first_chars(24)
  if start.size < word.size { "“{start}…”" } else { "“{word}”" }
}
