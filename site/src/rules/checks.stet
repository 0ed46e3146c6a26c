// Decides whether a test satisfies a limit, and says why if it doesn't.
import ./arcs { Arc }
import ./graph { Edge, Graph }
import ./layout { Edges, Layout }
import ./limits { Comparison, Limit, Order, Shape, Side }
import ./lists
import ./meaning
import ./reading { Reading }
import ./repeats
import ./values { Place, Run, Values }
import ./whole { Whole }
import ./words

// `position` is the word that's to blame, if one is.
pub data Breach { message: Text, position: Size? = none }

pub fn satisfies(reading: Reading, layout: Layout, limit: Limit) -> Bool {
  claim if result { meaning.is_kept(reading, layout, limit) }
  claim if meaning.is_kept(reading, layout, limit) { result or meaning.needs_power(layout, limit) }

  // Even with a power, a comparison passes if it can be worked out and holds in every row.
  claim if limit.rule is :compare(comparison) {
    result == every row in 0..reading.values.row_count(comparison.scope) {
      holds_in_row(reading.values, comparison, row)
    }
  }

  find_breach(reading, layout, limit) is none
}

pub fn find_breach(reading: Reading, layout: Layout, limit: Limit) -> Breach? {
  claim if result is none { meaning.is_kept(reading, layout, limit) }
  claim if meaning.is_kept(reading, layout, limit) {
    result is none or meaning.needs_power(layout, limit)
  }

  match limit.rule {
    :compare(comparison) => return check_comparison(reading.values, comparison)
    :vertices(comparisons) => for comparison in comparisons {
      if check_comparison(reading.values, comparison) is some(breach) { return breach }
    }
    :distinct(fields) => for run in runs_of(reading, fields[0]) {
      if repeats.find(reading, layout, fields, run) is some((row, value)) {
        return repeated(value, reading.values.columns[fields[0]].positions[row])
      }
    }
    :order(order, field) => for run in runs_of(reading, field) {
      if check_order(reading.values, order, field, run) is some(breach) { return breach }
    }
    :letters(field, allowed) => return check_letters(reading, field, allowed)
    :graph(shape) => {
      edges = layout.edges else panic("a limit on a graph was parsed for a layout without one")
      for run in reading.values.runs(edges.scope) {
        if check_graph(reading.values, edges, shape, run) is some(breach) { return breach }
      }
    }
  }

  none
}

fn runs_of(reading: Reading, field: Size) -> List<Run> {
  reading.values.runs(reading.values.columns[field].scope)
}

pub spec fn holds_in_row(values: Values, comparison: Comparison, row: Size) -> Bool {
  place = Place { scope: comparison.scope, row }
  values.can_work_out(comparison.subject.expression, place)
    and values.can_work_out(comparison.bound.expression, place)
    and values.on_paper(comparison.subject.expression, place) is some(subject)
    and values.on_paper(comparison.bound.expression, place) is some(bound)
    and comparison.relation.on_paper(subject, bound)
}

fn check_comparison(values: Values, comparison: Comparison) -> Breach? {
  claim if result is none { meaning.compares(values, comparison) }
  claim if meaning.compares(values, comparison) { result is none or meaning.has_power(comparison) }

  var start = Place { scope: comparison.scope, row: 0 }
  while start.row < values.row_count(comparison.scope) {
    invariant every row in 0..start.row { holds_in_row(values, comparison, row) }

    end = values.steady_until(comparison.bound.expression, start)
    bound = values.evaluate(comparison.bound.expression, start)
      else return explain(values, comparison, start.row)

    for row in start.row..end {
      subject = values.evaluate(comparison.subject.expression, Place { ..start, row })
      if subject is some(it) and comparison.relation.holds(it, bound) { continue }
      return explain(values, comparison, row)
    }

    start.row = end
  }

  none
}

fn explain(values: Values, comparison: Comparison, row: Size) -> Breach {
  place = Place { scope: comparison.scope, row }
  var message = describe(values, comparison.subject, place)
  if comparison.bound.expression is not :number(_) {
    message.add(", and {describe(values, comparison.bound, place)}")
  }

  :field(field) = comparison.subject.expression else return Breach { message }
  Breach { message, position: values.position_at(field, place) }
}

fn describe(values: Values, side: Side, place: Place) -> Text {
  number = values.evaluate(side.expression, place) else return "{side.text} can't be worked out"
  "{side.text} is {number.for_reading()}"
}

fn repeated(value: Str, position: Size) -> Breach {
  Breach { message: "{words.quoted(value)} appears twice", position }
}

fn check_order(values: Values, order: Order, field: Size, run: Run) -> Breach? {
  claim meaning.numbers_in(values, field, run) is some(listed)
    and (result is none) == meaning.is_in_order(listed, order)

  numbers = values.in_run(field, run)
  positions = values.columns[field].positions[run.start..run.end]
  if order != :permutation {
    at = try lists.find_descent(numbers, allows_ties: order == :sorted)
    message = "{numbers[at].for_reading()} follows {numbers[at - 1].for_reading()}"
    return Breach { message, position: positions[at] }
  }

  if lists.find_outside_permutation(numbers) is some(at) {
    message = "{numbers[at].for_reading()} isn't in 1..{numbers.size}"
    return Breach { message, position: positions[at] }
  }

  at = try lists.find_repeat(numbers)
  repeated(numbers[at].digits(), positions[at])
}

fn check_letters(reading: Reading, field: Size, letters: [Char]) -> Breach? {
  claim (result is none) == meaning.uses_only(reading, field, letters)

  allowed = Set.of(letters)
  for position in reading.values.columns[field].positions {
    stray = reading.words[position].char_list().first_where(letter => not allowed.has(letter))
    if stray is some(letter) { return Breach { message: "it has “{letter}”", position } }
  }

  none
}

fn check_graph(values: Values, edges: Edges, shape: Shape, run: Run) -> Breach? {
  claim if result is none { meaning.has_shape(values, edges, run, shape) }
  claim if meaning.has_shape(values, edges, run, shape) {
    result is none or edges.first.has_power() or edges.last.has_power()
  }

  match shape {
    :simple => {
      ends = arcs_in(values, edges, run)
      at = try arcs.find_extra(ends)
      (from, to) = ends[at]
      fault = if from == to { "is a loop" } else { "appears twice" }
      message = "the edge {from.for_reading()}–{to.for_reading()} {fault}"
      Breach { message, position: values.columns[edges.from].positions[run.start + at] }
    }
    :acyclic => if arcs.has_cycle(arcs_in(values, edges, run)) {
      Breach { message: "it has a cycle" }
    } else {
      none
    }
    :forest => {
      at = try arcs.find_closing(arcs_in(values, edges, run))
      Breach {
        message: "it has a cycle",
        position: values.columns[edges.from].positions[run.start + at],
      }
    }
    :connected | :tree | :path => {
      (graph, first) = graph_in(values, edges, run)
        else return Breach { message: why_no_graph(values, edges, run) }

      if shape == :connected { return check_connected(graph, first) }
      if shape == :tree { check_tree(graph, first) } else { check_path(graph, first) }
    }
  }
}

fn check_path(graph: Graph, first: Whole) -> Breach? {
  if check_tree(graph, first) is some(breach) { return breach }
  Breach { message: "it forks at vertex {label(try graph.find_fork(), first)}" }
}

fn check_tree(graph: Graph, first: Whole) -> Breach? {
  if graph.edges.size + 1 == graph.size { return check_connected(graph, first) }
  Breach { message: "it has {sizes_of(graph)}" }
}

fn check_connected(graph: Graph, first: Whole) -> Breach? {
  if not graph.has_enough_edges() { return Breach { message: "it has {sizes_of(graph)}" } }
  stranded = try graph.find_stranded()
  Breach { message: "vertex {label(stranded, first)} is cut off from vertex {label(0, first)}" }
}

fn sizes_of(graph: Graph) -> Text {
  "{graph.size.with_noun("vertex", "vertices")} and {graph.edges.size.with_noun("edge", "edges")}"
}

fn label(vertex: Size, first: Whole) -> Text { first.plus(:small(vertex)).for_reading() }

fn arcs_in(values: Values, edges: Edges, run: Run) -> List<Arc> {
  claim meaning.arcs_of(values, edges, run) == result

  (from, to) = (values.in_run(edges.from, run), values.in_run(edges.to, run))
  List.filled_by(from.size, at => (copy from[at], copy to[at]))
}

// Returns the graph, and what the test calls its first vertex.
fn graph_in(values: Values, edges: Edges, run: Run) -> (Graph, Whole)? {
  claim meaning.arcs_of(values, edges, run) is some(written)
    and if result is some((graph, _)) {
      meaning.is_numbered_from_zero(graph, written, values, edges, run.owner)
    }

  claim meaning.arcs_of(values, edges, run) is some(written) and every graph: Graph {
    if meaning.is_numbered_from_zero(graph, written, values, edges, run.owner) {
      if result is some((found, _)) {
        found == graph
      } else {
        edges.first.has_power() or edges.last.has_power()
      }
    }
  }

  (from, to) = (values.in_run(edges.from, run), values.in_run(edges.to, run))
  first = try values.evaluate(edges.first, run.owner)
  end = (try values.evaluate(edges.last, run.owner)).plus(:small(1))
  var pairs = List<Edge>()
  for at, vertex in from {
    invariant pairs.size == at and every done, pair in pairs {
      from[done].value() == first.value() + pair.0 and to[done].value() == first.value() + pair.1
    }

    pairs.push((try offset(vertex, first), try offset(to[at], first)))
  }

  (try Graph.of(try offset(end, first), pairs), first)
}

fn why_no_graph(values: Values, edges: Edges, run: Run) -> Text {
  (some(first), some(last)) = (
    values.evaluate(edges.first, run.owner),
    values.evaluate(edges.last, run.owner),
  ) else return "{edges.range} can't be worked out"

  is_outside = [edges.from, edges.to].any(
    field => values.in_run(field, run)
      .any(vertex => vertex.is_below(first) or last.is_below(vertex))
  )

  if is_outside { return "its vertices don't fit {edges.range}" }
  if last.is_below(first) { return "{edges.range} ends before it begins" }
  "it has too many vertices to connect with {(run.end - run.start).with_noun("edge", "edges")}"
}

fn offset(vertex: Whole, first: Whole) -> Size? { Size.of(try vertex.minus(first).to_int()) }
