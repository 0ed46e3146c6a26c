// The properties of a graph that its edges decide by themselves, whatever its range of vertices.
import ./graph { Edge, Graph }
import ./lists
import ./whole { Whole }

// Two labels below this fit in a number that JavaScript holds exactly.
const packed_labels = 1 << 26

// An edge as the test has it, from one label to another.
pub type Arc = (Whole, Whole)

// No arc is a loop, and no two join the same vertices.
pub spec fn is_simple(arcs: [Arc]) -> Bool {
  every later, b in arcs {
    b.0 != b.1 and every earlier in 0..later { arcs[earlier] != b and arcs[earlier] != (b.1, b.0) }
  }
}

// These are some of the graph's arcs, and each begins where one of them ends. That's true of a
// cycle's arcs, and following any such arcs backward leads round a cycle.
spec fn goes_round(arcs: [Arc], chosen: [Arc]) -> Bool {
  chosen.size > 0 and every arc in chosen {
    arcs.has(arc) and any other in chosen { other.1 == arc.0 }
  }
}

pub spec fn is_acyclic(arcs: [Arc]) -> Bool {
  every chosen: List<Arc> { not goes_round(arcs, chosen) }
}

// No arc has just one of its ends among these vertices.
spec fn is_closed(side: [Whole], arcs: [Arc]) -> Bool {
  every arc in arcs { side.has(arc.0) == side.has(arc.1) }
}

// The vertices can't be split into two sides, with no arc between them, that part these two.
spec fn are_joined(arcs: [Arc], a: Whole, b: Whole) -> Bool {
  every side: List<Whole> {
    if is_closed(side, arcs) { side.has(a) == side.has(b) }
  }
}

// Whichever way its arcs point, a cycle has a last one, whose ends the earlier ones already join.
pub spec fn is_forest(arcs: [Arc]) -> Bool {
  every at, arc in arcs { not are_joined(arcs[..at], arc.0, arc.1) }
}

// Finds an arc that's a loop, or that joins the same two vertices as an earlier one.
pub fn find_extra(arcs: [Arc]) -> Size? {
  claim (result is none) == is_simple(arcs)

  prove every a in arcs {
    every b in arcs { (upward(a) == upward(b)) == (a == b or a == (b.1, b.0)) }
  } by {
    same_ends(a, b)
  }

  if arcs.find_where(arc => arc.0 == arc.1) is some(at) { return at }
  keys = arcs.filter_map(arc => packed(arc))
  if keys.size == arcs.size { return lists.find_repeat(keys) }
  lists.find_repeat(arcs.map(arc => upward(arc)))
}

// Both ends as one number, if they're small. That's much quicker to look up than a pair.
fn packed(arc: Arc) -> Int? {
  (:small(from), :small(to)) = arc else return none
  (low, high) = (min(from, to), max(from, to))
  if 0 <= low and high < packed_labels { low * packed_labels + high } else { none }
}

fn upward(arc: Arc) -> Arc {
  if arc.1.is_below(arc.0) { (arc.1, arc.0) } else { arc }
}

// Two arcs are the same once they point upward just when they join the same vertices.
proof fn same_ends(a: Arc, b: Arc) {
  claim (upward(a) == upward(b)) == (a == b or a == (b.1, b.0))

  a.0.equals_by_value(b.0)
}

// Finds an arc that closes a cycle, whichever way the arcs point. Only the labels that are in use
// become vertices, however wide their range is.
pub fn find_closing(arcs: [Arc]) -> Size? {
  claim (result is none) == is_forest(arcs)

  // A label's vertex is its position among the keys.
  var labels = Map<Whole, Bool>(), edges = List<Edge>()
  for at, arc in arcs {
    invariant are_numbered(arcs[..at], edges, labels.keys())

    from = labels.position_or_insert(arc.0, true)
    to = labels.position_or_insert(arc.1, true)
    edges.push((Size(from), Size(to)))
  }

  graph = Graph.of(labels.size, edges) else panic("a label has no vertex")
  prove every at, arc in arcs {
    graph.closes_cycle(at) == are_joined(arcs[..at], arc.0, arc.1)
  } by {
    numbering_keeps_cycles(arcs, graph, labels.keys(), at)
  }

  graph.find_closing_edge()
}

// The edges are the arcs, with each label replaced by its position among the labels.
spec fn are_numbered(arcs: [Arc], edges: [Edge], labels: [Whole]) -> Bool {
  edges.size == arcs.size and every at, edge in edges {
    labels.get(edge.0) == arcs[at].0 and labels.get(edge.1) == arcs[at].1
  }
}

// Each side of the labels is a coloring of the vertices, and the other way round.
proof fn numbering_keeps_cycles(arcs: [Arc], graph: Graph, labels: List<Whole>, at: Int) {
  require are_numbered(arcs, graph.edges, labels), graph.size == labels.size
  require labels.all_distinct(label => label), 0 <= at < arcs.size
  claim graph.closes_cycle(at) == are_joined(arcs[..at], arcs[at].0, arcs[at].1)

  if graph.closes_cycle(at) {
    prove every side: List<Whole> {
      if is_closed(side, arcs[..at]) { side.has(arcs[at].0) == side.has(arcs[at].1) }
    } by {
      prove graph.agrees_before(at, labels.map(label => side.has(label)))
    }
  }

  if are_joined(arcs[..at], arcs[at].0, arcs[at].1) {
    prove every colors: List<Bool> {
      if graph.agrees_before(at, colors) { colors[graph.edges[at].0] == colors[graph.edges[at].1] }
    } by {
      spec side = labels.filter(label => colors[labels.find(label) else 0])
      prove every vertex, label in labels { labels.find(label) == vertex }
      prove every vertex, label in labels { side.has(label) == colors[vertex] }
      prove is_closed(side, arcs[..at])
    }
  }
}

// Removes vertices that no arc points to, for as long as there are any. Only a cycle can keep an
// arc from being removed with them.
pub fn has_cycle(arcs: [Arc]) -> Bool {
  claim result == not is_acyclic(arcs)

  var outgoing = Map<Whole, List<Arc>>(), incoming = Map<Whole, Int>()
  for at, arc in arcs {
    invariant files_by_start(outgoing, arcs[..at])
    invariant every vertex: Whole {
      (incoming.get(vertex) else 0) == entering(arcs[..at], vertex)
    }

    outgoing.get_or_insert(arc.0, []).push(arc)
    incoming.get_or_insert(arc.1, 0) += 1
  }

  spec var left = arcs[..]  // These are the arcs that haven't been removed.
  var ready = outgoing.keys().filter(vertex => (incoming.get(vertex) else 0) == 0), removed = 0
  while ready.pop() is some(vertex) {
    invariant removed + left.size == arcs.size
    invariant files_by_start(outgoing, left)
    invariant every other: Whole { (incoming.get(other) else 0) == entering(left, other) }
    invariant every other in ready { entering(left, other) == 0 }
    invariant every arc in left { arcs.has(arc) }
    invariant every arc in left { ready.has(arc.0) or entering(left, arc.0) > 0 }
    invariant every chosen: List<Arc> {
      if goes_round(arcs, chosen) {
        every arc in chosen { left.has(arc) }
      }
    }

    leaving = outgoing.swap_remove(vertex) else []
    proof removing(left, vertex)
    spec left = left.filter(arc => arc.0 != vertex)
    for at, arc in leaving {
      invariant every other: Whole {
        (incoming.get(other) else 0) == entering(left, other) + entering(leaving[at..], other)
      }

      invariant every other in ready { (incoming.get(other) else 0) == 0 }
      invariant every kept in left { ready.has(kept.0) or (incoming.get(kept.0) else 0) > 0 }

      incoming.get_or_insert(arc.1, 0) -= 1
      if incoming.get(arc.1) == 0 { ready.push(arc.1) }
    }

    removed += leaving.size
  }

  prove if left.size > 0 { goes_round(arcs, left) }
  removed < arcs.size
}

spec fn entering(arcs: [Arc], vertex: Whole) -> Int { arcs.count(arc => arc.1 == vertex) }

spec fn files_by_start(outgoing: Map<Whole, List<Arc>>, arcs: [Arc]) -> Bool {
  every vertex: Whole {
    (outgoing.get(vertex) else []) == arcs.filter(arc => arc.0 == vertex)
  }
}

proof fn removing(arcs: [Arc], vertex: Whole) {
  spec gone = arcs.filter(arc => arc.0 == vertex)
  spec kept = arcs.filter(arc => arc.0 != vertex)
  claim gone.size + kept.size == arcs.size
  claim every other: Whole {
    entering(gone, other) + entering(kept, other) == entering(arcs, other)
  }

  claim every other: Whole {
    other == vertex or kept.filter(arc => arc.0 == other) == arcs.filter(arc => arc.0 == other)
  }
}
