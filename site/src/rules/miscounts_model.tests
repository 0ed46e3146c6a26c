// Breaks small tests into lines in every possible way, and compares what becomes of each with a
// slow model, which tries every value for every count. Larger ones are written by their layout, and
// then have their counts spoiled.
import random
import ./board { Board }
import ./bundle
import ./expression { Expression }
import ./fitting
import ./helpers { board_of }
import ./layout { Count, Item, Layout, Part }
import ./names { whole_test }
import ./problem { Problem }
import ./reading
import ./submission { Submission }
import ./whole { Whole }
import ./words { lines_of, words_of }

const max_words = 9

// One way to lay out a test's first `used` words. `widths` has the size of each line that isn't
// blank, `numbers` each field's latest value, and `changes` how many counts aren't as typed.
data Way { used: Int = 0, widths: List<Int> = [], numbers: List<Int>, changes: Int = 0 }

data Model { layout: Layout, words: List<Text>, counts: List<Size> }

fn Model.through(self, parts: [Part], start: Way) -> List<Way> {
  var ways: List<Way> = [start]
  for part in parts {
    ways = ways.flat_map(way => match part {
      :line(items) => @through_line(items, way)
      :repeat(count, body) => @through_rows(count, body, way)
    })
  }

  ways
}

fn Model.through_rows(self, count: Count, body: [Part], start: Way) -> List<Way> {
  var ways: List<Way> = [start]
  for _ in 0..(rows_of(count, start) else return []) {
    ended = ways.flat_map(way => @through(body, way))
    ways = Set.of(ended.map(way => Way { ..way, numbers: start.numbers })).keys()
  }

  ways
}

fn Model.through_line(self, items: [Item], start: Way) -> List<Way> {
  var ways: List<Way> = [start]
  for item in items { ways = ways.flat_map(way => @through_item(item, way)) }
  for edit way in ways {
    if way.used > start.used { way.widths.push(way.used - start.used) }
  }

  ways
}

fn Model.through_item(self, item: Item, start: Way) -> List<Way> {
  size = if item.count is some(count) { rows_of(count, start) else return [] } else { 1 }
  taken = @words[start.used..].slice(0, size) else return []
  is_word = @layout.names.fields[item.field].kind == :word
  if not is_word and taken.any(word => word.to_int() is none) { return [] }
  var way = Way { ..start, used: start.used + size }
  if not @counts.has(item.field) { return [way] }
  if is_word {
    way.numbers[item.field] = taken[0].size
    return [way]
  }

  // Only the counts outside the repeats are used in formulas, which can need values further out.
  is_outside = @layout.names.fields[item.field].scope == whole_test
  (least, most) = if is_outside { (-max_words, 2 * max_words) } else { (-1, max_words) }
  var ways = List<Way>()
  for number in least..=most {
    way.numbers[item.field] = number
    ways.push(Way { ..way, changes: start.changes + Int(taken[0].to_int() != number) })
  }

  ways
}

fn rows_of(count: Count, way: Way) -> Size? {
  Size.of(try (try value_of(count.expression, way.numbers)).to_int())
}

fn value_of(expression: Expression, numbers: [Int]) -> Whole? {
  match expression {
    :number(number) => number
    :field(field) => :small(numbers[field])
    :operation(operator, left, right) => {
      operator.apply(try value_of(left, numbers), try value_of(right, numbers))
    }
    else => panic("no layout here has such a count")
  }
}

fn counts_in(parts: [Part]) -> List<Size> {
  parts.flat_map(part => match part {
    :line(items) => items.flat_map(item => item.count?.expression.fields() else [])
    :repeat(count, body) => count.expression.fields() + counts_in(body)
  })
}

// The fewest counts that have to change for the words to fit the layout in lines of these widths.
fn fewest_changes(shape: Layout, words: [Text]) -> Map<List<Int>, Int> {
  model = Model { layout: shape, words, counts: counts_in(shape.parts) }
  var fewest = Map<List<Int>, Int>()
  for way in model.through(shape.parts, Way { numbers: shape.names.fields.map(_ => 0) }) {
    if way.used < words.size { continue }
    fewest[way.widths] = min(way.changes, fewest.get(way.widths) else way.changes)
  }

  fewest
}

const vocabulary: List<Text> = ["0", "1", "1", "1", "2", "2", "2", "3", "3", "4", "-1", "ab"]

// Draws words until the layout can read them, which is how a miscounted test gets as far as
// tidying.
fn readable_words(shape: Layout, seed: Int) -> List<Text> {
  var rng = random.new(seed)
  loop {
    words =
      List.filled_by(rng.between(4, max_words), _ => copy vocabulary[rng.below(vocabulary.size)])
    _ = reading.read(shape, words.join(" ")) catch _ { continue }
    return words
  }
}

fn ways_to_break(size: Int) -> List<List<Int>> {
  if size == 0 { return [[]] }
  var all = List<List<Int>>()
  for first in 1..=size {
    for rest in ways_to_break(size - first) { all.push([first] + rest) }
  }

  all
}

fn in_lines(words: [Text], widths: [Int]) -> Text {
  var text = "", rest = words
  for width in widths {
    text.add(rest[..width].join(" ") + "\n")
    rest = rest[width..]
  }

  text
}

// The first repair changes as few counts as it can and no line's width, and the second changes no
// value. After either, the test is exported just as it was shown, and without its answer.
fn expect_repairs(board: Board, fewest: Int) {
  row = board.rows[0]
  expect row.report.repairs.size == 2
  (typed, recounted, rewrapped) =
    (row.submission.input, row.report.repairs[0].after, row.report.repairs[1].after)
  expect lines_of(recounted).map(line => line.size) == lines_of(typed).map(line => line.size)
  (before, after) = (words_of(typed), words_of(recounted))
  expect List.filled_by(before.size, at => before[at] != after[at]).count(it => it) == fewest
  expect words_of(rewrapped) == words_of(typed)
  for repair in row.report.repairs {
    var sent = copy row.submission
    expect sent.approve(repair)
    entries = bundle.entries(board_of(board.problem, [sent]))
    expect entries.map(entry => (filled_lines(entry.input), copy entry.answer))
      == [(filled_lines(repair.after), none)]
  }
}

fn filled_lines(text: Str) -> List<List<Text>> {
  lines_of(text).filter(line => not line.is_empty())
}

const layouts: List<Text> = [
  "n\na[n]",
  "t\nt cases:\n  n\n  a[n]",
  "t\nt lines: k a[k]",
  "n m\nn lines: a[m]",
  "n m\na[n]\nb[m]",
  "n\na[n]\nb[n]\nk c[k]",
  "n m\na[n] b[m] z\nc[m]",
  "k a[k] j b[j]\nz",
  "n m\nm lines: u v\nq\nq lines: x",
  "m q\nm lines: u v\nq lines: x y\nk c[k]",
  "n\nn lines: x\nn - 1 lines: u v\nk c[k]",
  "t m\nt cases:\n  n\n  a[n]\n  m lines: x y",
  "t\nt cases:\n  n m\n  n lines: a[m]",
  "n m\nn lines: a[m]\nb[n]",
  "t\nt cases:\n  n m\n  n lines: a[m]\n  n lines: b[m]",
  "n m\n2 * n lines: x\na[m + 1]\nb[2]",
  "n m\na[n * m]\nb[m]",
  "n m\na[n + m]\nb[n - m]",
  "n m\na[n * (n - 1) / 2]\nb[m]",
  "n m\na[n / 2]\nn - m lines: x",
  "n m\nn lines: x y\nm lines: u v\na[n]",
  "n m\nn lines: word(w) x\nm lines: y",
  "n m\nword(w)[n]\na[m]",
  "word(s) k\n|s| lines: a[k]\nj b[j]",
  "n m\nword(w)[n] word(s) word(v)[m]\na[|s|]",
]

test "a search that's large from the start still finds a fit just when there is one" (seed: Int) {
  set_time_limit(3m)
  shape = layout.parse(layouts[each(0..layouts.size)])
  words = readable_words(shape, seed)
  fewest = fewest_changes(shape, words)
  for widths in ways_to_break(words.size) {
    fit = fitting.search(shape, words, widths.map(width => Size(width)), large_from: 0)
    expect if fewest.has(widths) { fit is :fits(_) } else { fit == :cannot_fit }
  }
}

test "a test is exported unless its lines fit the layout only with other counts" (seed: Int) {
  set_time_limit(3m)
  text = layouts[each(0..layouts.size)]
  var task = Problem { layout: text }
  task.add_subtask()
  shape = layout.parse(text)
  words = readable_words(shape, seed)
  fewest = fewest_changes(shape, words)
  var held = List<Text>(), miscounted = List<Text>()
  for widths in ways_to_break(words.size) {
    input = in_lines(words, widths)
    board = board_of(task, [Submission(0, "", input, answer: "1")])
    if bundle.entries(board).is_empty() { held.push(input) }
    changes = fewest.get(widths) else 0
    if changes == 0 { continue }
    miscounted.push(input)
    expect_repairs(board, changes)
  }

  expect held == miscounted
}

// Writes a test that fits its layout line for line. `counted` has the positions of its counts, and
// `columns` each field's values.
data Writer {
  layout: Layout,
  rng: random.Rng,
  words: List<Text> = [],
  widths: List<Int> = [],
  counted: List<Int> = [],
  columns: List<List<Int>>,
}

// It's none if a count comes out negative.
fn Writer.write(edit self, parts: [Part]) -> ()? {
  for part in parts {
    match part {
      :repeat(count, body) => for _ in 0..try @size_of(count) { try @write(body) }
      :line(items) => {
        start = @words.size
        for item in items {
          size = if item.count is some(count) { try @size_of(count) } else { 1 }
          for _ in 0..size { @write_value(item.field) }
        }

        if @words.size > start { @widths.push(@words.size - start) }
      }
    }
  }

  some(())
}

fn Writer.size_of(self, count: Count) -> Size? {
  rows_of(count, Way { numbers: @columns.map(column => column.last() else 0) })
}

fn Writer.write_value(edit self, field: Size) {
  is_count = counts_in(@layout.parts).has(field)
  is_word = @layout.names.fields[field].kind == :word
  number = @rng.between(if is_word { 1 } else { 0 }, if is_count { 6 } else { 3 })
  if is_count and not is_word { @counted.push(@words.size) }
  @words.push(if is_word { "1".repeat(number) } else { "{number}" })
  @columns[field].push(number)
}

fn written(shape: Layout, seed: Int) -> Writer {
  var seeds = random.new(seed)
  loop {
    columns: List<List<Int>> = shape.names.fields.map(_ => [])
    var writer = Writer { layout: shape, rng: random.new(seeds.next()), columns }
    if writer.write(shape.parts) is not none { return writer }
  }
}

test "a test that's written by its layout is read back under the same names" (seed: Int) {
  shape = layout.parse(layouts[each(0..layouts.size)])
  sound = written(shape, seed)
  found = reading.read(shape, sound.words.join(" "))
  expect found.line_widths().map(width => Int(width)) == sound.widths
  expect found.values.columns.map(column => column.numbers.map(it => it.to_int() else -1))
    == sound.columns
}

test "a larger test with spoiled counts is never exported with other lines" (seed: Int) {
  set_time_limit(3m)
  text = layouts[each(0..layouts.size)]
  var task = Problem { layout: text }
  task.add_subtask()
  shape = layout.parse(text)
  var sound = written(shape, seed)
  for _ in 0..40 {
    var words = copy sound.words
    for position in sound.rng.sample(sound.counted, min(sound.counted.size, 2)) {
      words[position] = "{sound.rng.between(0, 9)}"
    }

    input = in_lines(words, sound.widths)
    found = reading.read(shape, input) catch _ { continue }
    is_as_typed = found.line_widths().map(width => Int(width)) == sound.widths
    row = board_of(task, [Submission(0, "", input)]).rows[0]
    expect row.status() == if is_as_typed { :sorted } else { :needs_approval }
  }
}
