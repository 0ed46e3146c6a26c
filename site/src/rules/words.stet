// A test is a run of words with blanks between them, which is how a solution's `cin` sees it.

// Copying from a web page or an editor brings these along, and they look like blanks or nothing.
pub const invisible: List<Text> = ["\u{a0}", "\u{200b}", "\u{feff}"]

fn with_plain_blanks(text: Str) -> Text {
  text.replace(invisible[0], " ").replace(invisible[1], " ").replace(invisible[2], " ")
}

pub fn words_of(text: Str) -> List<Text> { plain_words(with_plain_blanks(text)) }

fn plain_words(text: Str) -> List<Text> { text.words().list().map(word => Text(word)) }

// The words of each line, including the blank lines.
pub fn lines_of(text: Str) -> List<List<Text>> {
  with_plain_blanks(text).lines().map(line => plain_words(line))
}

pub fn join_lines(lines: [List<Text>]) -> Text {
  lines.map(words => words.join(" ") + "\n").join("")
}

// The line that has the word at this position, counting from 1. Past the end, it's the last line.
pub fn line_of(text: Str, position: Size) -> Size {
  var seen = 0, line: Size = 1
  for index, words in lines_of(text) {
    if words.is_empty() { continue }
    line = index + 1
    seen += words.size
    if seen > position { break }
  }

  line
}

// A word as a message quotes it.
pub fn quoted(word: Str) -> Text {
  start = word.first_chars(24)
  if start.size < word.size { "“{start}…”" } else { "“{word}”" }
}
