// The claims about values and lines take these functions' word for what a blank is. So here every
// character that could be one is tried, against the standard library and the list in Unicode.
import ./excerpt

test "a character parts two words just when it's blank" {
  for code in 0..0x10000 {
    letter = Char.of(code) else continue
    expected: List<Text> = if "{letter}".is_blank() { ["a", "b"] } else { ["a{letter}b"] }
    expect words_of("a{letter}b") == expected
  }
}

table Ending | text: Str {
  unix       | "\n"
  windows    | "\r\n"
  old_mac    | "\r"
  soft       | "\u{b}"
  next_line  | "\u{85}"
  line       | "\u{2028}"
  paragraph  | "\u{2029}"
}

test "lines are counted and listed alike, however each one ends" (endings: List<Ending>) {
  var text = ""
  for index, ending in endings { text.add("{index} 7{ending.text}") }
  text.add("last")
  expect line_widths(text) == endings.map(_ => Size(2)) + [Size(1)]
  expect line_of(text, 2 * endings.size) == endings.size + 1
  shown = excerpt.showing(text, endings.size + 1)
  expect shown.text.lines().get(endings.size + 1 - shown.first_line) == "last"
}
