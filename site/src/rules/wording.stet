// Tidying respells some numbers, and which ones depends on the layout. So an input may be exported
// with other words tomorrow than a solution read today.
import ./words { words_of }

// The words that an input is exported with. Nearly always they're the ones that were typed, and
// then a long test needs no second copy of them.
pub type Wording = as_typed | respelled(Text)

// A text's words, one space apart.
pub fn single_spaced(text: Str) -> Text { words_of(text).join(" ") }

// So comparing two texts that are single-spaced is comparing their words.
pub proof fn single_spacing_keeps_words_apart(a: Str, b: Str) {
  claim (single_spaced(a) == single_spaced(b)) == (words_of(a) == words_of(b))

  reads_back(words_of(a))
  reads_back(words_of(b))
}

proof fn reads_back(all: [Text]) {
  spec found = all.join(" ").word_list()

  require every word in all { words.is_word(word) }

  claim found.size == all.size and every i, word in all { found[i] == word }

  if all.size > 0 { reads_back(all[..all.size - 1]) }
}

// The words of the input `typed` in this wording, single-spaced.
pub fn Wording.of(self, typed: Str) -> Text {
  claim every text: Text { @is_of(typed, text) == (single_spaced(text) == result) }

  if self is :respelled(spaced) { spaced } else { single_spaced(typed) }
}

// This wording of the input `typed` has just the words of `text`.
pub spec fn Wording.is_of(self, typed: Str, text: Str) -> Bool {
  match self {
    :as_typed => single_spaced(text) == single_spaced(typed)
    :respelled(spaced) => single_spaced(text) == spaced
  }
}
