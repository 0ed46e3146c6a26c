// Decides whether a test satisfies a limit, and says why if it doesn't.
import ./arcs { Arc }
import ./graph { Edge, Graph }
import ./layout { Edges, Layout }
import ./limits { Comparison, Limit, Order, Shape, Side }
import ./lists
import ./reading { Reading }
import ./values { Place, Run, Values }
import ./whole { Whole }
import ./words

// `position` is the word that's to blame, if one is.
pub data Breach { message: Text, position: Size? = none }

pub fn satisfies(reading: Reading, layout: Layout, limit: Limit) -> Bool {
  // Both sides have a value in every row, and they compare as the limit says.
  claim if limit.rule is :compare(comparison) {
    result == every row in 0..reading.values.row_count(comparison.scope) {
      holds_in_row(reading.values, comparison, row)
    }
  }

  find_breach(reading, layout, limit) is none
}

pub fn find_breach(reading: Reading, layout: Layout, limit: Limit) -> Breach? {
  match limit.rule {
    :compare(comparison) => check_comparison(reading.values, comparison)
    :vertices(comparisons) => first_of(comparisons, it => check_comparison(reading.values, it))
    :distinct(fields) =>
      first_of(runs_of(reading, fields[0]), run => check_distinct(reading, fields, run))
    :order(order, field) =>
      first_of(runs_of(reading, field), run => check_order(reading, order, field, run))
    :letters(field, allowed) => check_letters(reading, field, Set.of(allowed))
    :graph(shape) => {
      edges = layout.edges else panic("a limit on a graph was parsed for a layout without one")
      first_of(
        reading.values.runs(edges.scope),
        run => check_graph(reading.values, edges, shape, run),
      )
    }
  }
}

fn first_of<T>(items: [T], check: fn(T) -> Breach?) -> Breach? {
  for item in items {
    if check(item) is some(breach) { return breach }
  }

  none
}

fn runs_of(reading: Reading, field: Size) -> List<Run> {
  reading.values.runs(reading.values.columns[field].scope)
}

fn holds_in_row(values: Values, comparison: Comparison, row: Size) -> Bool {
  place = Place { scope: comparison.scope, row }
  values.evaluate(comparison.subject.expression, place) is some(subject)
    and values.evaluate(comparison.bound.expression, place) is some(bound)
    and comparison.relation.holds(subject, bound)
}

fn check_comparison(values: Values, comparison: Comparison) -> Breach? {
  for row in 0..values.row_count(comparison.scope) {
    if not holds_in_row(values, comparison, row) { return explain(values, comparison, row) }
  }

  none
}

fn explain(values: Values, comparison: Comparison, row: Size) -> Breach {
  place = Place { scope: comparison.scope, row }
  var message = describe(values, comparison.subject, place)
  if comparison.bound.expression is not :number(_) {
    message.add(", and {describe(values, comparison.bound, place)}")
  }

  :field(field) = comparison.subject.expression else return Breach { message }
  Breach { message, position: values.position_at(field, place) }
}

fn describe(values: Values, side: Side, place: Place) -> Text {
  number = values.evaluate(side.expression, place) else return "{side.text} can't be worked out"
  "{side.text} is {number.for_reading()}"
}

fn check_distinct(reading: Reading, fields: [Size], run: Run) -> Breach? {
  keys = List.filled_by(run.end - run.start, at => key_of(reading, fields, run.start + at))
  at = try lists.find_repeat(keys)
  position = reading.values.columns[fields[0]].positions[run.start + at]
  Breach { message: "{words.quoted(keys[at])} appears twice", position }
}

// Two rows have the same key just when they have the same values in these fields.
fn key_of(reading: Reading, fields: [Size], row: Size) -> Text {
  fields
    .map(field => {
      column = reading.values.columns[field]
      position = column.positions[row]
      if reading.slots[position].is_number {
        column.numbers[row].digits()
      } else {
        reading.words[position]
      }
    })
    .join(" ")
}

fn check_order(reading: Reading, order: Order, field: Size, run: Run) -> Breach? {
  column = reading.values.columns[field]
  (numbers, positions) = (column.numbers[run.start..run.end], column.positions[run.start..run.end])
  if order != :permutation {
    at = try lists.find_descent(numbers, allows_ties: order == :sorted)
    message = "{numbers[at].for_reading()} follows {numbers[at - 1].for_reading()}"
    return Breach { message, position: positions[at] }
  }

  at = lists.find_outside_permutation(numbers) else return check_distinct(reading, [field], run)
  Breach {
    message: "{numbers[at].for_reading()} isn't in 1..{numbers.size}",
    position: positions[at],
  }
}

fn check_letters(reading: Reading, field: Size, allowed: Set<Char>) -> Breach? {
  for position in reading.values.columns[field].positions {
    for letter in reading.words[position].chars {
      if not allowed.has(letter) { return Breach { message: "it has “{letter}”", position } }
    }
  }

  none
}

fn check_graph(values: Values, edges: Edges, shape: Shape, run: Run) -> Breach? {
  match shape {
    :simple => {
      ends = arcs_in(values, edges, run)
      at = try arcs.find_extra(ends)
      (from, to) = ends[at]
      fault = if from == to { "is a loop" } else { "appears twice" }
      message = "the edge {from.for_reading()}–{to.for_reading()} {fault}"
      Breach { message, position: values.columns[edges.from].positions[run.start + at] }
    }
    :acyclic => if arcs.has_cycle(arcs_in(values, edges, run)) {
      Breach { message: "it has a cycle" }
    } else {
      none
    }
    :connected | :tree | :path => {
      (graph, first) = graph_in(values, edges, run)
        else return Breach { message: "its vertices don't fit {edges.range}" }

      if shape == :connected { return check_connected(graph, first) }
      if shape == :tree { check_tree(graph, first) } else { check_path(graph, first) }
    }
  }
}

fn check_path(graph: Graph, first: Whole) -> Breach? {
  if check_tree(graph, first) is some(breach) { return breach }
  Breach { message: "it forks at vertex {label(try graph.find_fork(), first)}" }
}

fn check_tree(graph: Graph, first: Whole) -> Breach? {
  if graph.edges.size + 1 == graph.size { return check_connected(graph, first) }
  Breach { message: "it has {sizes_of(graph)}" }
}

fn check_connected(graph: Graph, first: Whole) -> Breach? {
  if not graph.has_enough_edges() { return Breach { message: "it has {sizes_of(graph)}" } }
  stranded = try graph.find_stranded()
  Breach { message: "vertex {label(stranded, first)} is cut off from vertex {label(0, first)}" }
}

fn sizes_of(graph: Graph) -> Text {
  "{graph.size.with_noun("vertex", "vertices")} and {graph.edges.size.with_noun("edge", "edges")}"
}

fn label(vertex: Size, first: Whole) -> Text { first.plus(:small(vertex)).for_reading() }

fn arcs_in(values: Values, edges: Edges, run: Run) -> List<Arc> {
  (from, to) = (values.columns[edges.from].numbers, values.columns[edges.to].numbers)
  List.filled_by(run.end - run.start, at => (copy from[run.start + at], copy to[run.start + at]))
}

// Returns the graph, and what the test calls its first vertex.
fn graph_in(values: Values, edges: Edges, run: Run) -> (Graph, Whole)? {
  first = try values.evaluate(edges.first, run.owner)
  end = (try values.evaluate(edges.last, run.owner)).plus(:small(1))
  var pairs = List<Edge>()
  for row in run.start..run.end {
    from = try offset(values.columns[edges.from].numbers[row], first)
    pairs.push((from, try offset(values.columns[edges.to].numbers[row], first)))
  }

  (try Graph.of(try offset(end, first), pairs), first)
}

fn offset(vertex: Whole, first: Whole) -> Size? { Size.of(try vertex.minus(first).to_int()) }
