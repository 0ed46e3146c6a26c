// A sketch of a test, so that a coach can tell a star from a path at a glance.
import ./drawing { Point }
import ./graph { Edge }
import ./layout { Edges, Layout }
import ./names { whole_test }
import ./reading { Reading }
import ./values { Run, Values }
import ./whole { Whole }

pub const width = 160.0
pub const height = 100.0

const max_vertices = 40
const max_edges = 150
const max_bars = 40
const max_grid_rows = 20
const max_grid_columns = 32

// A stray vertex is outside the graph's range.
pub data Dot { at: Point, label: Text, is_stray: Bool }

// The ends of a bar are in percent, from the bottom of the picture.
pub data Bar { low: Int, high: Int }

pub type Figure =
  | graph(dots: List<Dot>, edges: List<Edge>)
  | bars(List<Bar>)
  | grid(List<List<Char>>)

pub data Picture { figure: Figure, caption: Text }

// Draws the graph if there is one, and otherwise the field that has the most values.
pub fn of(layout: Layout, reading: Reading) -> Picture? {
  if layout.edges is some(edges) { return of_graph(edges, reading.values) }
  field = try reading.values.columns.find_max_by(it => (it.numbers.size, it.scope))
  (column, name) = (reading.values.columns[field], layout.names.fields[field].name)
  if column.scope == whole_test or column.numbers.is_empty() { return none }
  if layout.names.fields[field].kind == :word {
    return of_words(
      name,
      column.positions.first_items(max_grid_rows + 1).map(at => reading.words[at][..]),
    )
  }

  of_numbers(name, column.numbers)
}

fn of_graph(edges: Edges, values: Values) -> Picture? {
  runs = values.runs(edges.scope)
  run = try runs.first()
  (first, last) =
    (try values.evaluate(edges.first, run.owner), try values.evaluate(edges.last, run.owner))
  var labels = all_if_few(first, last), pairs = List<Edge>()
  for row in run.start..min(run.end, run.start + max_edges) {
    (from, to) = (values.columns[edges.from].numbers[row], values.columns[edges.to].numbers[row])
    if labels.size >= max_vertices and not (labels.has(from) and labels.has(to)) { break }
    pairs.push((index_of(edit labels, from), index_of(edit labels, to)))
  }

  points = drawing.arrange(labels.size, pairs, width, height)
  dots = List.filled_by(labels.size, at => Dot {
    at: points[at],
    label: labels[at].for_reading(),
    is_stray: labels[at].is_below(first) or last.is_below(labels[at]),
  })

  subject = if runs.size > 1 { "the first graph" } else { "the graph" }
  caption = if pairs.size < run.end - run.start {
    "The first {pairs.size} edges of {subject}"
  } else {
    "The edges of {subject}"
  }

  Picture { figure: :graph(dots, pairs), caption }
}

// A small graph is drawn with all of its vertices, including any that have no edges.
fn all_if_few(first: Whole, last: Whole) -> List<Whole> {
  span = last.minus(first).to_int() else return []
  if 0 <= span < max_vertices { List.filled_by(span + 1, at => first.plus(:small(at))) } else { [] }
}

fn index_of(edit labels: List<Whole>, label: Whole) -> Size {
  if labels.find(label) is some(at) { return at }
  labels.push(label)
  labels.size - 1
}

fn of_numbers(name: Str, all: [Whole]) -> Picture {
  numbers = all.first_items(max_bars)
  var low = Whole.small(0), high = Whole.small(0)
  for number in numbers {
    if number.is_below(low) { low = number }
    if high.is_below(number) { high = number }
  }

  zero = percent(:small(0), low, high)
  bars = numbers.map(number => {
    level = percent(number, low, high)
    Bar { low: min(zero, level), high: max(zero, level) }
  })

  caption = if numbers.size < all.size {
    "The first {numbers.size} values of {name}"
  } else {
    "The values of {name}"
  }

  Picture { figure: :bars(bars), caption }
}

// If the values are all zero, there's no range to divide by, and every bar is flat.
fn percent(number: Whole, low: Whole, high: Whole) -> Int {
  (share, _) = number.minus(low).times(:small(100)).divided_by(high.minus(low)) else return 0
  share.to_int() else panic("a number is outside its own list's range")
}

fn of_words(name: Str, words: [Str]) -> Picture {
  rows =
    words.first_items(max_grid_rows).map(word => word.first_chars(max_grid_columns).char_list())
  is_whole =
    words.size <= max_grid_rows and words.all(word => word.char_count() <= max_grid_columns)
  caption = if is_whole { "The letters of {name}" } else { "The first letters of {name}" }
  Picture { figure: :grid(rows), caption }
}
