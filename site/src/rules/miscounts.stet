// A wrong count needn't stop a test from being read, as the values after it can slide into other
// lines. That looks just like misplaced line breaks, and only the coach can say which was meant.
import ./fitting
import ./layout { Layout }
import ./reading { Reading }
import ./recount { Correction }
import ./words

// `position` is the first word of the first line whose end would move. There are no corrections if
// the search for them gave up.
pub data Doubt { position: Size, message: Text, corrections: List<Correction> }

// It's none if no line break would move, or if no other counts make the lines fit as they are.
pub fn doubt_about(layout: Layout, text: Str, found: Reading) -> Doubt? {
  (typed, due) = (words.line_widths(text), found.line_widths())
  if typed == due { return none }
  line = typed.common_prefix(due).size
  position = Size(typed[..line].sum())
  message = "The counts call for {due[line].with_noun("value", "values")} here, but the line has {typed[line]}."

  match fitting.search(layout, found.words, typed) {
    :cannot_fit => none
    :fits(corrections) => Doubt { position, message, corrections }
    :undecided => Doubt {
      position,
      message: "{message} Other counts might fit, but there are too many to try.",
      corrections: [],
    }
  }
}
