// Where two answers first have different words. Either may have a million, all on one line, or a
// word of a million digits.
import ./words

const context_bytes = 32

// An answer's word, with a little of its line on either side. The word is empty if the answer has
// ended, and then the line is its last. Lines count from 1.
pub data Spot { line: Int, before: Text, word: Text, after: Text }

// It's none if they have the same words.
pub fn first_between(a: Str, b: Str) -> (Spot, Spot)? {
  (first, second) = (words.with_plain_blanks(a), words.with_plain_blanks(b))
  var first_rest = first.trim(), second_rest = second.trim()
  while not first_rest.is_empty() or not second_rest.is_empty() {
    (one, other) = (first_word(first_rest), first_word(second_rest))
    if one != other {
      shared = one.common_prefix(other).size
      return (
        spot(first.trim_end(), first_rest, shared),
        spot(second.trim_end(), second_rest, shared),
      )
    }

    first_rest = first_rest[one.size..].trim_start()
    second_rest = second_rest[other.size..].trim_start()
  }

  none
}

const blanks = ascii_set_where(c => c.is_space())

fn first_word(text: Str) -> Str { text.cut_in(blanks).0 }

// The word that begins `rest`, which is the end of `text`. It differs after `shared` bytes.
fn spot(text: Str, rest: Str, shared: Size) -> Spot {
  above = text[..text.size - rest.size]
  word = first_word(rest)
  (start, end) = (word[..shared], word[shared..])
  (left, right) = (above.cut_last('\n').1 else above, rest[word.size..].cut('\n').0.trim_end())
  Spot {
    line: above.count("\n") + 1,
    before: if start.size > context_bytes { "" } else { end_of(left) },
    word: end_of(start) + start_of(end),
    after: if end.size > context_bytes { "" } else { start_of(right) },
  }
}

fn start_of(text: Str) -> Text {
  if text.size > context_bytes { "{text.first_bytes(context_bytes)}…" } else { text }
}

fn end_of(text: Str) -> Text {
  if text.size > context_bytes { "…{text.last_bytes(context_bytes)}" } else { text }
}
