// What each limit means, as a task's statement would put it. Nothing here runs, and none of it
// calls the searches in checks.stet, which are proved to agree with it.
import ./arcs { Arc }
import ./graph { Graph }
import ./layout { Edges, Layout }
import ./limits { Comparison, Limit, Order, Shape }
import ./reading { Reading }
import ./values { Place, Run, Values }
import ./whole { Whole }

// A limit on a list or a graph applies to each case's own.
pub spec fn is_kept(reading: Reading, layout: Layout, limit: Limit) -> Bool {
  match limit.rule {
    :compare(comparison) => compares(reading.values, comparison)
    :vertices(comparisons) => every comparison in comparisons {
      compares(reading.values, comparison)
    }
    :distinct(fields) => fields.first() is some(first) and every run: Run {
      if is_list(reading.values, first, run) { are_distinct(reading, layout, fields, run) }
    }
    :order(order, field) => every run: Run {
      if is_list(reading.values, field, run) {
        numbers_in(reading.values, field, run) is some(numbers) and is_in_order(numbers, order)
      }
    }
    :letters(field, allowed) => uses_only(reading, field, allowed)
    :graph(shape) => layout.edges is some(edges) and every run: Run {
      if reading.values.is_run(edges.scope, run) { has_shape(reading.values, edges, run, shape) }
    }
  }
}

// Each value of a field that names a vertex is in the range that the layout gives its graph.
pub spec fn has_vertices_in_range(values: Values, layout: Layout) -> Bool {
  edges = layout.edges else return true
  every index, field in layout.names.fields {
    if field.kind == :vertex { is_in_range(values, edges, index, field.scope) }
  }
}

pub spec fn is_in_range(values: Values, edges: Edges, field: Size, scope: Size) -> Bool {
  every row in 0..values.rows(scope) {
    place = Place { scope, row }
    values.on_paper(:field(field), place) is some(vertex)
      and values.on_paper(edges.first, place) is some(first)
      and values.on_paper(edges.last, place) is some(last)
      and first <= vertex <= last
  }
}

// A power may be too large to work out, and then a test is refused though it keeps the limit.
pub spec fn needs_power(layout: Layout, limit: Limit) -> Bool {
  match limit.rule {
    :compare(comparison) => has_power(comparison)
    :vertices(comparisons) => any comparison in comparisons { has_power(comparison) }
    :graph(_) => layout.edges is some(edges) and (edges.first.has_power() or edges.last.has_power())
    else => false
  }
}

pub spec fn has_power(comparison: Comparison) -> Bool {
  comparison.subject.expression.has_power() or comparison.bound.expression.has_power()
}

// Both sides have a value in every row, and they compare as the limit says.
pub spec fn compares(values: Values, comparison: Comparison) -> Bool {
  every row in 0..values.rows(comparison.scope) {
    place = Place { scope: comparison.scope, row }
    values.on_paper(comparison.subject.expression, place) is some(subject)
      and values.on_paper(comparison.bound.expression, place) is some(bound)
      and comparison.relation.on_paper(subject, bound)
  }
}

// An equation has no bound to reach, and nor has a property.
pub spec fn is_bound(limit: Limit) -> Bool {
  limit.rule is :compare(comparison) and comparison.relation is not :equal | :different
}

// Some row keeps the limit, and would break it if it were off by one.
pub spec fn meets_exactly(values: Values, limit: Limit) -> Bool {
  limit.rule is :compare(comparison)
    and any row in 0..values.rows(comparison.scope) { is_at_the_edge(values, comparison, row) }
}

pub spec fn is_at_the_edge(values: Values, comparison: Comparison, row: Size) -> Bool {
  (place, relation) = (Place { scope: comparison.scope, row }, comparison.relation)
  values.on_paper(comparison.subject.expression, place) is some(subject)
    and values.on_paper(comparison.bound.expression, place) is some(bound)
    and relation.on_paper(subject, bound)
    and not (relation.on_paper(subject - 1, bound) and relation.on_paper(subject + 1, bound))
}

pub spec fn is_list(values: Values, field: Size, run: Run) -> Bool {
  values.columns.get(field) is some(column) and values.is_run(column.scope, run)
}

pub spec fn numbers_in(values: Values, field: Size, run: Run) -> [Whole]? {
  (try values.columns.get(field)).numbers.slice(run.start, run.end)
}

// A word as it was typed, or an integer in plain digits.
pub spec fn spelling(reading: Reading, layout: Layout, field: Size, row: Int) -> [u8]? {
  column = try reading.values.columns.get(field)
  if (try layout.names.fields.get(field)).kind == :word {
    (try reading.words.get(try column.positions.get(row))).bytes
  } else {
    signed_decimal((try column.numbers.get(row)).value())
  }
}

// Any two rows differ in one of these fields.
pub spec fn are_distinct(reading: Reading, layout: Layout, fields: [Size], run: Run) -> Bool {
  every later in run.start..run.end {
    every earlier in run.start..later { differ(reading, layout, fields, earlier, later) }
  }
}

pub spec fn differ(reading: Reading, layout: Layout, fields: [Size], a: Int, b: Int) -> Bool {
  any field in fields {
    spelling(reading, layout, field, a) != spelling(reading, layout, field, b)
  }
}

pub spec fn is_in_order(numbers: [Whole], order: Order) -> Bool {
  match order {
    :sorted => every at in 1..numbers.size { numbers[at - 1].value() <= numbers[at].value() }
    :increasing => every at in 1..numbers.size { numbers[at - 1].value() < numbers[at].value() }
    :permutation => every at, number in numbers {
      1 <= number.value() <= numbers.size
        and every earlier in 0..at { numbers[earlier].value() != number.value() }
    }
  }
}

pub spec fn uses_only(reading: Reading, field: Size, allowed: [Char]) -> Bool {
  reading.values.columns.get(field) is some(column) and every position in column.positions {
    reading.words.get(position) is some(word) and every letter in word.chars { allowed.has(letter) }
  }
}

pub spec fn has_shape(values: Values, edges: Edges, run: Run, shape: Shape) -> Bool {
  written = arcs_of(values, edges, run) else return false
  match shape {
    :simple => arcs.is_simple(written)
    :acyclic => arcs.is_acyclic(written)
    :forest => arcs.is_forest(written)
    :connected | :tree | :path => any graph: Graph {
      is_numbered_from_zero(graph, written, values, edges, run.owner)
        and is_in_one_piece(graph, shape)
    }
  }
}

// No graph with fewer edges than a tree is connected, which is taken as known.
pub spec fn is_in_one_piece(graph: Graph, shape: Shape) -> Bool {
  graph.is_connected() and match shape {
    :tree => graph.edges.size == graph.size - 1
    :path => graph.edges.size == graph.size - 1 and not graph.has_fork()
    else => graph.edges.size >= graph.size - 1
  }
}

pub spec fn arcs_of(values: Values, edges: Edges, run: Run) -> [Arc]? {
  (from, to) = (try numbers_in(values, edges.from, run), try numbers_in(values, edges.to, run))
  range_list(0, from.size).map(at => (from[at], to[at]))
}

// The graph has a vertex for each label in the layout's range, and just the edges that are written.
pub spec fn is_numbered_from_zero(
  graph: Graph,
  written: [Arc],
  values: Values,
  edges: Edges,
  place: Place,
) -> Bool {
  values.on_paper(edges.first, place) is some(first)
    and values.on_paper(edges.last, place) == first + graph.size - 1
    and graph.edges.size == written.size
    and every at, edge in graph.edges {
      written[at].0.value() == first + edge.0 and written[at].1.value() == first + edge.1
    }
}
