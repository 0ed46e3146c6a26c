// A wrong count needn't stop a test from being read, as the values after it can slide into other
// lines. That looks just like misplaced line breaks, and only the coach can say which was meant.
import ./fitting
import ./layout { Layout }
import ./reading { Reading }
import ./recount { Correction }
import ./words

// `position` is the first word of the first line whose end would move. There are no corrections if
// the search for them gave up.
pub data Doubt { position: Size, message: Text, corrections: List<Correction> }

// The search has run to its end on these very words and lines, and found no counts that fit them.
pub spec fn no_counts_fit(layout: Layout, text: Str) -> Bool {
  fitting.search(layout, words.words_of(text), words.line_widths(text)) == :cannot_fit
}

pub fn doubt_about(layout: Layout, text: Str, found: Reading) -> Doubt? {
  proved require found.words == words.words_of(text)

  // There's a doubt unless no line break would move, or other counts have been ruled out.
  claim (result is none)
    == (words.typed_widths(text) == reading.due_widths(found.slots) or no_counts_fit(layout, text))

  (typed, due) = (words.line_widths(text), found.line_widths())
  if typed == due { return none }
  line = typed.common_prefix(due).size
  position = Size(typed[..line].sum())
  message = "The counts call for {due[line].with_noun("value", "values")} here, but the line has {typed[line]}."

  match fitting.search(layout, found.words, typed) {
    :cannot_fit => none
    :fits(corrections) => Doubt { position, message, corrections }
    :undecided => Doubt {
      position,
      message: "{message} Other counts might fit, but there are too many to try.",
      corrections: [],
    }
  }
}
