// Suggests changes that would let a test be read. Each one changes a value, or what a value was
// typed as, so none is made here.
import ./layout { Layout }
import ./miscounts { Doubt }
import ./reading { Reading, Unreadable }
import ./recount { Correction, Trust }
import ./submission { Repair }
import ./tidy
import ./whole { Whole }
import ./words

pub fn for_unreadable(layout: Layout, text: Str, why: Unreadable) -> List<Repair> {
  if why.cause == :not_a_number and respelling(layout, text, why.position) is some(repair) {
    return [repair]
  }

  var repairs = List<Repair>()
  for trust in Trust.all {
    corrections = recount.corrections(layout, text, trust) else continue
    var repair = correcting(layout, text, corrections) else continue
    if repairs.has(repair) { continue }
    if repairs.any(other => other.title == repair.title) { repair.title.add(" another way") }
    repairs.push(repair)
  }

  if why.cause == :too_many and cutting(layout, text, why.position) is some(repair) {
    repairs.push(repair)
  }

  repairs
}

pub fn for_doubtful(layout: Layout, text: Str, found: Reading, doubt: Doubt) -> List<Repair> {
  var repairs = List<Repair>()
  if correcting(layout, text, doubt.corrections) is some(repair) { repairs.push(repair) }
  repairs.push(rewrapping(text, found))
  repairs
}

// Only the line breaks move, so that they're all that the coach is shown. Tidying does the rest.
fn rewrapping(text: Str, found: Reading) -> Repair {
  var after = ""
  for index, word in found.words { after.add(word + found.slots[index].blanks()) }
  Repair {
    title: "Keep the counts, and move the line breaks",
    reason: "This takes the counts to be right, and the line breaks wrong.",
    before: text,
    after,
  }
}

// It's none unless the test can be read once its counts are corrected.
pub fn correcting(layout: Layout, text: Str, corrections: [Correction]) -> Repair? {
  first = try corrections.first()
  after = words.with_replaced(text, Map.of(corrections, it => (it.position, it.number.digits())))
  _ = reading.read(layout, after) catch _ { return none }
  was = (try Whole.parse(words.words_of(text)[first.position])).for_reading()
  title = if corrections.size == 1 {
    "Change {first.name} from {was} to {first.number.for_reading()}"
  } else {
    "Correct {corrections.size} counts"
  }

  Repair {
    title,
    reason: "This takes the data to be right, and the count wrong.",
    before: text,
    after,
  }
}

// Cuts off what the counts don't cover. If the surplus is really further up, the lines that are
// left don't fit the layout's, and then it isn't suggested.
fn cutting(layout: Layout, text: Str, from: Size) -> Repair? {
  total = words.words_of(text).size
  var dropped = Map<Size, Text>()
  for position in from..total { dropped[position] = "" }
  after = words.with_replaced(text, dropped).trim_end() + "\n"
  tidied = tidy.write(reading.read(layout, after) catch _ { return none })
  if tidy.fixes(after, tidied).has(:line_breaks) { return none }
  title = if dropped.size == 1 {
    "Drop the last value"
  } else {
    "Drop the last {dropped.size} values"
  }

  Repair {
    title,
    reason: "This takes the counts to be right, and the rest a slip.",
    before: text,
    after,
  }
}

// Where a layout has words, 1e9 may be one of them, so only the value that stopped reading changes.
fn respelling(layout: Layout, text: Str, stopped_at: Size) -> Repair? {
  all = words.words_of(text)
  has_words = not layout.fields_of(:word).is_empty()
  var spellings = Map<Size, Text>()
  for position, word in all {
    if (has_words and position != stopped_at) or Whole.parse(word) is not none { continue }
    if meant_by(word) is some(number) { spellings[position] = number.digits() }
  }

  first = "Write {words.quoted(all[stopped_at])} as {words.quoted(try spellings.get(stopped_at))}"
  Repair {
    title: if spellings.size == 1 {
      first
    } else {
      "{first}, and {spellings.size - 1} more like it"
    },
    reason: "A solution can only read plain digits.",
    before: text,
    after: words.with_replaced(text, spellings),
  }
}

const list_marks = ascii_set("[](),;")

// Reads what students write for an integer: 1e9, 10^9, 5.0, −3, or an item of a printed list. It
// leaves 1,000 and 1.000 alone, since each may be a thousand or one.
fn meant_by(word: Str) -> Whole? {
  plain = word.trim_chars(list_marks).replace("−", "-").lower_ascii()
  if plain.cut('^') is (base, some(exponent)) {
    if base.starts_with("-") { return Whole.small(0).minus(try power(base[1..], exponent)) }
    return power(base, exponent)
  }

  if plain.cut('e') is (mantissa, some(exponent)) {
    return (try Whole.parse(mantissa)).times(try power("10", exponent))
  }

  Whole.parse(plain.trim_suffix(".0"))
}

fn power(base: Str, exponent: Str) -> Whole? {
  (try Whole.parse(base)).to_the(try Whole.parse(exponent))
}
