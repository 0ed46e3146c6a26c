// Suggests repairs for a test whose vertices aren't in its graph's range.
import ./layout { Edges, Layout }
import ./reading { Reading }
import ./recount { Correction }
import ./repairs
import ./submission { Repair }
import ./values { Place }
import ./whole { Whole }
import ./words

// One graph's range, and each mention of a vertex, as its position among the words and its label.
data Numbering { place: Place, first: Whole, last: Whole, mentions: List<(Size, Whole)> = [] }

fn Numbering.fits(self, shift: Int = 0) -> Bool {
  @mentions.all(((_, label)) => {
    moved = label.plus(:small(shift))
    not moved.is_below(@first) and not @last.is_below(moved)
  })
}

// The labels in use, each once, from the lowest up.
fn Numbering.labels(self) -> List<Whole> {
  var labels = Set.of(@mentions.map(mention => mention.1)).keys()
  labels.sort_with((a, b) => a.is_below(b))
  labels
}

fn numberings(layout: Layout, edges: Edges, reading: Reading) -> List<Numbering>? {
  var all = List<Numbering>()
  for run in reading.values.runs(edges.scope) {
    first = try reading.values.evaluate(edges.first, run.owner)
    last = try reading.values.evaluate(edges.last, run.owner)
    all.push(Numbering { place: run.owner, first, last })
  }

  outer = try layout.graph_scope()
  for field in layout.fields_of(:vertex) {
    column = reading.values.columns[field]
    for row, label in column.numbers {
      graph = reading.values.row_around(Place { scope: column.scope, row }, outer)
      all[graph].mentions.push((column.positions[row], label))
    }
  }

  all
}

pub fn suggestions(
  layout: Layout,
  text: Str,
  reading: Reading,
  may_renumber: Bool,
) -> List<Repair> {
  edges = layout.edges else return []
  graphs = numberings(layout, edges, reading) else return []
  if graphs.all(graph => graph.fits()) { return [] }

  var found = List<Repair>()
  if may_renumber and (shifting(text, graphs) else packing(text, graphs)) is some(repair) {
    found.push(repair)
  }

  if widening(layout, edges, text, reading, graphs) is some(repair) { found.push(repair) }
  found
}

// The usual slip is to count from 0 when the task counts from 1, or the other way round.
fn shifting(text: Str, graphs: [Numbering]) -> Repair? {
  shift = try [1, -1].first_where(shift => graphs.all(graph => graph.fits(shift: shift)))
  var labels = Map<Size, Text>()
  for graph in graphs {
    for (position, label) in graph.mentions {
      labels[position] = label.plus(:small(shift)).digits()
    }
  }

  Repair {
    title: if shift == 1 { "Add 1 to every vertex" } else { "Subtract 1 from every vertex" },
    reason: "The vertices are numbered off by one. The graph keeps its shape.",
    before: text,
    after: words.with_replaced(text, labels),
  }
}

// Numbers the vertices from the start of the range, in the order of their labels.
fn packing(text: Str, graphs: [Numbering]) -> Repair? {
  var labels = Map<Size, Text>()
  for graph in graphs {
    if graph.fits() { continue }
    var packed = Map<Whole, Whole>()
    for rank, label in graph.labels() {
      packed[label] = graph.first.plus(:small(rank))
      if graph.last.is_below(try packed.get(label)) { return none }
    }

    for (position, label) in graph.mentions { labels[position] = (try packed.get(label)).digits() }
  }

  Repair {
    title: "Renumber the vertices",
    reason: "The labels are replaced by consecutive numbers, in order. The graph keeps its shape.",
    before: text,
    after: words.with_replaced(text, labels),
  }
}

// The labels may be right, and the count of vertices too low.
fn widening(
  layout: Layout,
  edges: Edges,
  text: Str,
  reading: Reading,
  graphs: [Numbering],
) -> Repair? {
  var values = copy reading.values, corrections = Map<Size, Correction>()
  for graph in graphs {
    if graph.fits() { continue }
    labels = graph.labels()
    if (try labels.first()).is_below(graph.first) { return none }

    // Cases may share a count, and then an earlier one may have raised it far enough.
    highest = try labels.last()
    if not (try values.evaluate(edges.last, graph.place)).is_below(highest) { continue }
    field = try values.guess_field(edges.last, graph.place, highest)
    correction = try recount.correction(layout, values, field, graph.place)
    corrections[correction.position] = correction
  }

  repairs.correcting(layout, text, corrections.values())
}
