import ./bundle
import ./helpers { board_of, list_problem }
import ./submission { Submission }

fn exported(answer: Str) -> Text? {
  sent = Submission(0, "ola", "1 5", answer: answer)
  bundle.entries(board_of(list_problem(), [sent]))[0].answer
}

table Piece   | typed: Str | meant: Str {
  zeros       | "007"      | "007"
  fraction    | "+0.50"    | "+0.50"
  letter      | "ż"        | "ż"
  space       | " "        | " "
  tab         | "\t"       | " "
  form_feed   | "\u{c}"    | " "
  unbreakable | "\u{a0}"   | " "
  zero_width  | "\u{feff}" | " "
}

table Ending | text: Str {
  unix       | "\n"
  windows    | "\r\n"
  old_mac    | "\r"
  soft       | "\u{b}"
  next_line  | "\u{85}"
  line       | "\u{2028}"
  paragraph  | "\u{2029}"
}

test "an answer is exported with the lines that were meant, whatever their blanks and endings" (
  lines: List<(List<Piece>, Ending)>,
  unended: List<Piece>,
) {
  var typed = "", meant = ""
  for (pieces, ending) in lines {
    // Together, these two would be one Windows line ending.
    if pieces.is_empty() and ending == :unix and typed.ends_with("\r") { continue }
    typed.add(as_typed(pieces) + ending.text)
    meant.add(as_meant(pieces))
  }

  if not unended.is_empty() { meant.add(as_meant(unended)) }
  expect exported(typed + as_typed(unended)) == if meant.is_blank() { none } else { some(meant) }
}

fn as_typed(pieces: [Piece]) -> Text { pieces.map(piece => Text(piece.typed)).join("") }

fn as_meant(pieces: [Piece]) -> Text {
  var kept = pieces.list()
  while kept.last()?.meant == " " { _ = kept.pop() }
  kept.map(piece => Text(piece.meant)).join("") + "\n"
}

test "every blank is exported as a space or a newline, and any other character as it is" {
  var typed = "", meant = ""
  for code in 0..0x10000 {
    letter = "{Char.of(code) else continue}"
    typed.add("{letter}|")
    is_ending = Ending.all.any(ending => ending.text == letter)
    meant.add(if is_ending { "\n|" } else if letter.is_blank() { " |" } else { "{letter}|" })
  }

  expect exported(typed) == meant + "\n"
}
