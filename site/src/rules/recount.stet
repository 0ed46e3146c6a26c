// Guesses what a test's counts should have been, by going through it a line at a time and seeing
// how much really follows each. It only suggests, and its guess is read again before the coach sees
// it.
import ./layout { Count, Item, Layout, Part }
import ./reading
import ./values { Place, Values, top }
import ./whole { Whole }
import ./words

// Edges followed by queries look alike, so it may be the count of either that's wrong.
pub type Trust = earlier_counts | later_counts

// The count called `name`, which is the word at `position`, should be `number`.
pub data Correction { name: Text, position: Size, number: Whole }

// Describes a field that has just been given a new value. A word's length can't be given one.
pub fn correction(layout: Layout, values: Values, field: Size, place: Place) -> Correction? {
  if layout.names.fields[field].kind == :word { return none }
  Correction {
    name: layout.names.fields[field].name,
    position: values.position_at(field, place),
    number: values.number_at(field, place),
  }
}

type Walker {
  layout: read Layout,
  trust: Trust,
  lines: List<List<Text>>,
  line: Size = 0,
  position: Size = 0,
  values: Values,
  corrections: List<Correction> = [],
}

pub fn corrections(layout: Layout, text: Str, trust: Trust) -> List<Correction>? {
  lines = words.lines_of(text).filter(line => not line.is_empty())
  var walker = Walker { layout, trust, lines, values: Values(layout.names) }
  try walker.walk(layout.parts, top, after: [])
  walker.corrections
}

// `after` has the parts that could come once these have ended.
fn Walker.walk(edit self, parts: [Part], place: Place, after: [Part] = []) -> ()? {
  for index, part in parts {
    rest = parts[index + 1..]
    next = if rest.is_empty() { after } else { rest[..1] }
    match part {
      :line(items) => try @walk_line(items, place, is_last: next.is_empty())
      :repeat(count, body) =>
        try @walk_rows(count, body, place, next, spare: @lines_to_spare(rest, place))
    }
  }

  some(())
}

fn Walker.walk_rows(
  edit self,
  count: Count,
  body: [Part],
  place: Place,
  next: [Part],
  spare: Int? = none,
) -> ()? {
  declared = @declared(count, place) else 0
  after = body[..1].list() + next
  var rows = 0
  while @lines.get(@line) is some(line) and could_begin(body[0], line) {
    has_ended = if spare is some(kept) {
      @lines.size - @line <= kept
    } else {
      rows >= declared and next.any(part => could_begin(part, line))
    }

    if has_ended { break }
    start = @line
    try @walk(body, @values.add_row(count.scope, place), after: after)
    if @line == start { return none }
    rows += 1
  }

  @settle(count, place, rows)
}

// A list takes what's left of its line. At the very end it takes every line, as it may be wrapped.
fn Walker.walk_line(edit self, items: [Item], place: Place, is_last: Bool = false) -> ()? {
  if not is_last and items.all(item => item.count is some(count) and @declared(count, place) == 0) {
    return some(())
  }

  end = if is_last and has_list(items) { @lines.size } else { min(@line + 1, @lines.size) }
  line = @lines[@line..end].flatten()
  @line = end
  var rest = line[..]
  for index, item in items {
    size = if item.count is none { 1 } else { rest.size - (items.size - index - 1) }
    for word in try rest.slice(0, size) { try @record(item, word, place) }
    rest = rest[size..]
    if item.count is some(count) { try @settle(count, place, size) }
  }

  if rest.is_empty() { some(()) } else { none }
}

fn Walker.record(edit self, item: Item, word: Str, place: Place) -> ()? {
  if item.count is some(count) { _ = @values.add_row(count.scope, place) }
  number = try reading.value_of(word, @layout.names.fields[item.field].kind)
  @values.record(item.field, number, @position)
  @position += 1
  some(())
}

// Makes a count agree with the number of rows that were found.
fn Walker.settle(edit self, count: Count, place: Place, found: Int) -> ()? {
  if @declared(count, place) == found { return some(()) }
  field = try @values.guess_field(count.expression, place, :small(found))
  @corrections.push(try correction(@layout, @values, field, place))
  some(())
}

fn Walker.declared(self, count: Count, place: Place) -> Int? {
  (try @values.evaluate(count.expression, place)).to_int()
}

// How many lines to leave for the parts that end the test, if their counts are trusted and known.
fn Walker.lines_to_spare(self, rest: [Part], place: Place) -> Int? {
  if @trust != :later_counts or place != top { return none }
  var total = 0
  for part in rest {
    lines = match part {
      :line(_) => 1
      :repeat(count, [:line(_)]) if @is_known(count) => try @declared(count, top)
      :repeat(_, _) => return none
    }

    total = try total.checked_add(lines)
  }

  total
}

fn Walker.is_known(self, count: Count) -> Bool {
  count.expression.fields().all(field => not @values.columns[field].numbers.is_empty())
}

fn has_list(items: [Item]) -> Bool { items.any(item => item.count is not none) }

// Whether a line has the right number of words to be a part's first.
fn could_begin(part: Part, line: [Text]) -> Bool {
  match part {
    :line(items) => {
      singles = items.count(item => item.count is none)
      if has_list(items) { line.size >= singles } else { line.size == singles }
    }
    :repeat(_, body) => could_begin(body[0], line)
  }
}
