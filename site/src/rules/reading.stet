// Reads a test by its layout, a word at a time. As in a solution, where the lines break doesn't
// matter here.
import ./layout { Count, Item, Layout, Part }
import ./names { Kind }
import ./values { Place, Values, top }
import ./whole { Whole }
import ./words

// A count of 10^18 rows that hold nothing would otherwise never end.
const max_empty_rows = 1_000_000

// What the layout says of one word: whether it's a number, and how many lines end after it.
pub data Slot { is_number: Bool, line_ends: Size = 0 }

// What the layout puts after the word.
pub fn Slot.blanks(self) -> Text {
  if @line_ends == 0 { " " } else { "\n".repeat(@line_ends) }
}

pub type Reading {
  pub readonly words: List<Text>,
  pub readonly slots: List<Slot>,
  pub readonly values: Values,
}
  claim @slots.size == @words.size
  claim every word in @words { words.is_word(word) }
  claim unfinished(@slots) == 0

// The number that limits see in a word of this kind.
spec fn value_on_paper(word: Str, kind: Kind) -> Int? {
  if kind == :word { word.char_count() } else { parsed_int(word) }
}

// The values are those of the words, to the last digit, and every word is filed under some name.
pub spec fn are_filed(values: Values, layout: Layout, words: [Text]) -> Bool {
  values.columns.size == layout.names.fields.size
    and (every index, column in values.columns {
      field = layout.names.fields[index]
      column.scope == field.scope and every row, position in column.positions {
        position < words.size
          and value_on_paper(words[position], field.kind) == column.numbers[row].value()
      }
    })
    and every position in 0..words.size {
      any column in values.columns { column.positions.has(position) }
    }
}

// How many words come after the last line that these slots end.
pub spec fn unfinished(slots: [Slot]) -> Int {
  claim result >= 0

  last = slots.last() else return 0
  if last.line_ends > 0 { 0 } else { unfinished(slots[..slots.size - 1]) + 1 }
}

// How many words each of the layout's lines has, leaving out the blank ones.
pub spec fn due_widths(slots: [Slot]) -> [Int] {
  last = slots.last() else return []
  earlier = slots[..slots.size - 1]
  if last.line_ends > 0 {
    due_widths(earlier) + [unfinished(earlier) + 1]
  } else {
    due_widths(earlier)
  }
}

pub fn Reading.line_widths(self) -> List<Size> {
  claim result.map(width => Int(width)) == due_widths(@slots)

  var widths = List<Size>(), width: Size = 0
  for at, slot in @slots {
    invariant widths.map(it => Int(it)) == due_widths(@slots[..at])
      and width == unfinished(@slots[..at])

    width += 1
    if slot.line_ends > 0 { widths.push(replace(edit width, 0)) }
  }

  widths
}

pub type Cause = not_a_number | too_few | too_many | bad_count

// `position` is the word at which reading stopped.
pub data Unreadable { cause: Cause, position: Size, message: Text }

type Reader {
  layout: read Layout,
  words: [Text],
  slots: List<Slot> = [],
  values: Values,
  empty_rows: Size = 0,
}
  claim @slots.size <= @words.size and are_filed(@values, @layout, @words[..@slots.size])

pub fn read(layout: Layout, text: Str) -> Reading fails Unreadable {
  claim if succeeds { result.words == words.words_of(text) }
  claim if succeeds { are_filed(result.values, layout, result.words) }

  read_words(layout, words.words_of(text))
}

// Reads a text that's likely to be an earlier one, or to have its words, and saves the work if so.
pub fn read_again(layout: Layout, text: Str, earlier_text: Str, take earlier: Reading) -> Reading
    fails Unreadable {
  if text == earlier_text { return earlier }
  all = words.words_of(text)
  if all == earlier.words { earlier } else { read_words(layout, all) }
}

fn read_words(layout: Layout, take all: List<Text>) -> Reading fails Unreadable {
  proved require every word in all { words.is_word(word) }
  claim if succeeds {
    result.words == old all and are_filed(result.values, layout, result.words)
  }

  var reader = Reader { layout, words: all, values: Values(layout.names) }
  reader.read_parts(layout.parts, top)
  if reader.slots.size != all.size {
    surplus = (all.size - reader.slots.size).with_noun("value is", "values are")
    fail reader.stop(:too_many, "The layout ends here, but {surplus} left over.")
  }

  Reader { slots, values, .. } = take reader
  Reading { words: all, slots, values }
}

fn Reader.read_parts(edit self, parts: [Part], place: Place) fails Unreadable {
  claim @layout == old @layout and @words == old @words
  claim if succeeds and unfinished(old @slots) == 0 { unfinished(@slots) == 0 }

  for part in parts {
    match part {
      :line(items) => {
        for item in items { @read_item(item, place) }
        if edit @slots.last() is some(last) { last.line_ends += 1 }
      }
      :repeat(count, body) => for _ in 0..@rows(count, place) {
        start = @slots.size
        @read_parts(body, @values.add_row(count.scope, place))
        if @slots.size == start { @count_empty_row(count) }
      }
    }
  }
}

fn Reader.read_item(edit self, item: Item, place: Place) fails Unreadable {
  count = item.count else return @read_word(item.field)
  for _ in 0..@rows(count, place) {
    _ = @values.add_row(count.scope, place)
    @read_word(item.field)
  }
}

fn Reader.read_word(edit self, index: Size) fails Unreadable {
  field = @layout.names.fields[index]
  position = @slots.size
  word = @words.get(position) else fail @stop(:too_few, "The input ends where {field.name} is due.")
  number = value_of(word, field.kind) else fail @stop(
    :not_a_number,
    "{field.name} has to be an integer, but is {words.quoted(word)}.",
  )

  @values.record(index, number, position)
  @slots.push(Slot { is_number: field.kind != :word })
}

// The number that limits see, which for a word is its length.
pub fn value_of(word: Str, kind: Kind) -> Whole? {
  if kind == :word { :small(word.char_count()) } else { Whole.parse(word) }
}

fn Reader.rows(self, count: Count, place: Place) -> Int fails Unreadable {
  number = @values.evaluate(count.expression, place)
    else fail @stop(:bad_count, "The count {count.text} can't be worked out.")

  if number.is_below(:small(0)) {
    fail @stop(:bad_count, "The count {count.text} is {number.for_reading()}.")
  }

  // No input has this many rows, so reading will stop where it ends.
  number.to_int() else Int.max_value()
}

fn Reader.count_empty_row(edit self, count: Count) fails Unreadable {
  @empty_rows += 1
  if @empty_rows > max_empty_rows {
    fail @stop(:bad_count, "The count {count.text} asks for over a million empty rows.")
  }
}

fn Reader.stop(self, cause: Cause, message: Str) -> Unreadable {
  Unreadable { cause, position: @slots.size, message }
}
