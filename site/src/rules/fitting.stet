// Searches for counts with which a test's lines fit its layout, line for line. Unlike the guesses
// in recount.stet, this decides whether a test is exported, so it goes through every way that they
// might.
import ./layout { Count, Item, Layout }
import ./names { Kind }
import ./outline { Outline }
import ./reading
import ./recount { Correction }
import ./solving
import ./whole { Whole }

// Counts that depend on each other could keep the search going for hours. So it's allowed only a
// few tries for each word, and for each pairing of a line with a step.
const base_tries = 200_000
const tries_each = 4

pub type Fit = fits(List<Correction>) | cannot_fit | undecided

type OutOfTries {}

// How far a repeat has got. It's overrun once it has more rows than its count was typed as.
data Progress { rows: Size = 0, first_line: Size = 0, is_overrun: Bool = false }

// One way of fitting the lines so far. For each field that a count uses, it has the latest value
// and its position among the words. A value is as it was typed until the lines settle it.
data Attempt {
  step: Size,
  line: Size = 0,
  numbers: List<Whole>,
  positions: List<Size>,
  is_settled: List<Bool>,
  repeats: List<Progress>,
  changes: Int = 0,
  // How many of the changes are by more than one, which is a less likely slip.
  leaps: Int = 0,
  last_change: Size? = none,
}

type Search {
  layout: read Layout,
  words: [Text],
  outline: Outline,
  // The position of each line's first word, and how many words before each position aren't
  // integers.
  starts: List<Size>,
  non_integers: List<Size>,
  counts: List<Count>,
  // The counts that can't just be whatever the lines make them.
  tied: List<Count>,
  waiting: Heap<Attempt> = Heap(),
  // Of the attempts that get into one situation, only the first goes on. There may be millions,
  // which take far less memory as text than as records.
  seen: Set<Text> = Set(),
  // Each correction that an attempt has made, and the position here of the one that it made before.
  history: List<(Correction, Size?)> = [],
  tries_left: Int,
  large_from: Int,
  // This is false once some values have gone untried, and then finding no fit settles nothing.
  is_exhaustive: Bool = true,
}

// `widths` has the number of words in each line that isn't blank. Attempts that change fewer counts
// go first. The search counts as large once it has seen `large_from` situations.
pub fn search(layout: Layout, words: [Text], widths: [Size], large_from: Int = 10_000) -> Fit {
  lines = Outline(layout, widths)
  if not lines.can_finish(lines.first, 0) { return :cannot_fit }
  counts = lines.steps.flat_map(step => match step {
    :end => []
    :line(items, _) => items.filter_map(item => copy item.count)
    :repeat(count, _, _) => [count]
  })

  var state = Search {
    layout,
    words,
    outline: lines,
    starts: running_totals(widths),
    non_integers: running_totals(words.map(word => Size(Whole.parse(word) is none))),
    tied: counts.filter(count => not is_free(count, counts, layout)),
    counts,
    tries_left: base_tries + tries_each * (words.size + widths.size * lines.steps.size),
    large_from,
  }

  state.run() catch OutOfTries(_) { :undecided }
}

fn running_totals(sizes: [Size]) -> List<Size> {
  var totals: List<Size> = [0]
  for index, size in sizes { totals.push(totals[index] + size) }
  totals
}

// A free count follows a number that's typed just for it, each time that it comes up.
fn is_free(count: Count, all: [Count], layout: Layout) -> Bool {
  solving.followed_field(count.expression) is some(field)
    and layout.names.fields[field].kind != :word
    and layout.names.fields[field].scope == layout.names.parents[count.scope]
    and all.count(other => other.expression.fields().has(field)) == 1
}

fn Attempt.rank(self) -> (Int, Int, Int) {
  (@changes + @repeats.count(it => it.is_overrun), @leaps, -@line)
}

fn goes_before(a: Attempt, b: Attempt) -> Bool { a.rank() < b.rank() }

fn Attempt.open_fields(self, count: Count) -> List<Size> {
  count.expression.fields().filter(field => not @is_settled[field])
}

// What a count comes to with the values as they stand.
fn Attempt.size_of(self, count: Count) -> Int? {
  (try solving.value_of(count.expression, @numbers)).to_int()
}

fn Search.run(edit self) -> Fit {
  fields = @layout.names.fields.size
  @offer(Attempt {
    step: @outline.first,
    numbers: List.filled(fields, Whole.small(0)),
    positions: List.filled(fields, Size(0)),
    is_settled: List.filled(fields, false),
    repeats: List.filled(@layout.names.parents.size, Progress {}),
  })

  while @waiting.pop(goes_before) is some(attempt) {
    if not @seen.add(@situation_of(attempt)) { continue }
    match copy @outline.steps[attempt.step] {
      :end => return :fits(@corrections_in(attempt))
      :line(items, next) => @fit_line(attempt, items, next)
      :repeat(count, body, next) => @fit_repeat(attempt, count, body, next)
    }
  }

  if @is_exhaustive { :cannot_fit } else { :undecided }
}

fn Search.offer(edit self, take attempt: Attempt) {
  @spend_try()
  if @outline.can_finish(attempt.step, attempt.line) { @waiting.push(attempt, goes_before) }
}

fn Search.spend_try(edit self) {
  if @tries_left == 0 { fail OutOfTries {} }
  @tries_left -= 1
}

// Whether an attempt can succeed depends only on the tied counts, and what they're settled at. The
// other details decide how many changes it will need. They're left out once the search is large, so
// a long test still gets a fit if it has one, though perhaps not the nearest.
fn Search.situation_of(self, attempt: Attempt) -> Text {
  is_detailed = @seen.size < @large_from
  var parts: List<Text> = ["{attempt.step}", "{attempt.line}"]
  for count in if is_detailed { @counts[..] } else { @tied[..] } {
    parts.push("{attempt.repeats[count.scope].rows}")
    for field in count.expression.fields() {
      parts.push(if attempt.is_settled[field] { "=" } else { "?" })
      if attempt.is_settled[field] or is_detailed { parts.push(attempt.numbers[field].digits()) }
    }
  }

  parts.join(" ")
}

fn Search.corrections_in(self, attempt: Attempt) -> List<Correction> {
  var found = List<Correction>(), at = attempt.last_change
  while at is some(index) {
    found.push(@history[index].0)
    at = @history[index].1
  }

  found.sorted_by(correction => correction.position)
}

// The items take either the next line or, if they're all empty lists, none.
fn Search.fit_line(edit self, attempt: Attempt, items: [Item], next: Size) {
  for line in attempt.line..=min(attempt.line + 1, @outline.widths.size) {
    (start, end) = (@starts[attempt.line], @starts[line])
    if outline.can_hold(items, end - start) and @outline.can_finish(next, line) {
      @fit_items(Attempt { ..attempt, step: next, line }, items, start, end)
    }
  }
}

// Tries each way of sharing the words from `start` up to `end` among the items.
fn Search.fit_items(edit self, take attempt: Attempt, items: [Item], start: Size, end: Size)
    fails OutOfTries {
  item = items.first() else return @offer(attempt)
  (rest, kind) = (items[1..], @layout.names.fields[item.field].kind)
  most = end - start - rest.count(it => it.count is none)
  if item.count is some(count) {
    least = if rest.all(it => it.count is none) { most } else { 0 }
    for size in least..=most {
      if not @has_kind(kind, start, start + size) { return }
      for settled in take @settle(attempt, count, size) {
        @fit_items(settled, rest, start + size, end)
      }
    }

    return
  }

  if not @has_kind(kind, start, start + 1) { return }
  if @counts.any(count => count.expression.fields().has(item.field)) {
    attempt.numbers[item.field] = reading.value_of(@words[start], kind) else panic("not an integer")
    attempt.positions[item.field] = start
    attempt.is_settled[item.field] = kind == :word  // A word's length can't be corrected.
  }

  @fit_items(attempt, rest, start + 1, end)
}

// A repeat either ends here or has another row.
fn Search.fit_repeat(edit self, take attempt: Attempt, count: Count, body: Size, next: Size) {
  for index, field in @layout.names.fields {
    if field.scope == count.scope { attempt.is_settled[index] = false }
  }

  var progress = replace(edit attempt.repeats[count.scope], Progress {})
  if progress.rows > 0 and progress.first_line == attempt.line {
    return @leave_empty_rows(Attempt { ..attempt, step: next }, count)
  }

  if @outline.can_finish(next, attempt.line) {
    for settled in take @settle(attempt, count, progress.rows) {
      @offer(Attempt { ..settled, step: next })
    }
  }

  due = attempt.size_of(count) else 0
  is_open = not attempt.open_fields(count).is_empty()
  if not is_open and progress.rows >= due { return }
  if progress.rows == 0 { progress.first_line = attempt.line }

  // Rows that are all alike are crossed at once, up to where the repeat could end. Otherwise each
  // way of splitting two long blocks would be walked in full.
  if @even_row_width(attempt, body) is some(width) {
    rows = if is_open {
      (@outline.next_finish(next, attempt.line + 1) else return) - attempt.line
    } else {
      due - progress.rows
    }

    if @outline.widths.get(attempt.line) != width { return }
    if rows > @outline.even_until[attempt.line] - attempt.line { return }
    progress.rows += rows
    attempt.line += rows
  } else {
    progress.rows += 1
    attempt.step = body
  }

  progress.is_overrun = progress.rows > due
  attempt.repeats[count.scope] = progress
  @offer(attempt)
}

// The width of every row to come, if each is one line that its width alone makes fit.
fn Search.even_row_width(self, attempt: Attempt, body: Size) -> Size? {
  :line(items, next) = @outline.steps[body] else return none
  if next != attempt.step or not @has_kind(:integer, @starts[attempt.line], @words.size) {
    return none
  }

  var width = 0
  for item in items {
    if item.count is some(count) and not attempt.open_fields(count).is_empty() { return none }
    width = try width.checked_add(
      if item.count is some(count) { try Size.of(try attempt.size_of(count)) } else { 1 }
    )
  }

  if width == 0 { none } else { Size.of(width) }
}

// Whether the words from `start` up to `end` could all be values of this kind.
fn Search.has_kind(self, kind: Kind, start: Size, end: Size) -> Bool {
  kind == :word or @non_integers[start] == @non_integers[end]
}

// If one row is blank they all are, so the lines don't say how many there are. A count that could
// hardly be meant is ranked below changing it to 0.
fn Search.leave_empty_rows(edit self, take attempt: Attempt, count: Count) {
  if not (attempt.size_of(count) is some(size) and 0 <= size <= @words.size) {
    attempt.changes += 2
  }

  @offer(attempt)
}

// Each way of settling a count's fields so that it comes to `size`.
fn Search.settle(edit self, attempt: Attempt, count: Count, size: Int) -> List<Attempt>
    fails OutOfTries {
  @spend_try()
  open = attempt.open_fields(count)
  field = open.first() else return if attempt.size_of(count) == size { [attempt] } else { [] }
  if open.all(other => other == field) {
    match solving.solve(count.expression, field, attempt.numbers, :small(size)) {
      :just(number) => return [@settled_at(attempt, field, number)]
      :anything => return [attempt]
      :nothing => return []
      :unknown => {}
    }
  }

  // The value that was typed is tried, and then each one up to what the formula allows.
  limit = solving.upper_limit(count.expression, field, @words.size, size == 0)
  if limit is none { @is_exhaustive = false }
  var ways = @settle(@settled_at(copy attempt, field, attempt.numbers[field]), count, size)
  largest = limit else solving.largest_to_try(count.expression, field, @words.size)
  for number in 0..=largest {
    ways.append(@settle(@settled_at(copy attempt, field, :small(number)), count, size))
  }

  ways
}

fn Search.settled_at(edit self, take attempt: Attempt, field: Size, number: Whole) -> Attempt {
  attempt.is_settled[field] = true
  if number == attempt.numbers[field] { return attempt }
  name = @layout.names.fields[field].name
  @history.push(
    (Correction { name, position: attempt.positions[field], number }, attempt.last_change)
  )
  if number.minus(attempt.numbers[field]).abs() != :small(1) { attempt.leaps += 1 }
  attempt.numbers[field] = number
  attempt.changes += 1
  attempt.last_change = @history.size - 1
  attempt
}
