import ./arcs { Arc }
import ./whole { Whole }

type Vertex = Int where 0 <= it < 5

fn graph(size: Size, edges: [Edge]) -> Graph {
  Graph.of(size, edges.list()) else panic("no vertex")
}

fn as_arcs(edges: [Edge]) -> List<Arc> { edges.map(((from, to)) => (:small(from), :small(to))) }

// The slow way: whether a walk of one or more edges leads from each vertex to each other.
fn walks(edges: [Edge]) -> Set<Edge> {
  var found = Set.of(edges)
  for via in 0..5 {
    for from in 0..5 {
      for to in 0..5 {
        if found.has((from, via)) and found.has((via, to)) { found.add((from, to)) }
      }
    }
  }

  found
}

// The first edge that's a loop, or between whose ends the earlier ones have a walk.
fn first_closing(edges: [Edge]) -> Size? {
  for at, edge in edges {
    earlier = edges[..at].flat_map(((a, b)) => [(a, b), (b, a)])
    if edge.0 == edge.1 or walks(earlier).has(edge) { return at }
  }

  none
}

test "properties match their slow definitions" (drawn: List<(Vertex, Vertex)>) {
  edges: List<Edge> = drawn.map(((a, b)) => (Size(a), Size(b)))
  both_ways = edges + edges.map(((a, b)) => (b, a))
  five = graph(5, edges)
  vertices: List<Size> = [0, 1, 2, 3, 4]

  expect arcs.has_cycle(as_arcs(edges)) == vertices.any(v => walks(edges).has((v, v)))
  expect (five.find_fork() is none) == vertices.all(v => both_ways.count(e => e.0 == v) <= 2)
  expect (arcs.find_extra(as_arcs(edges)) is none) == (Set.of(both_ways).size == both_ways.size)
  expect arcs.find_closing(as_arcs(edges)) == first_closing(edges)
  if five.has_enough_edges() {
    expect five.find_stranded() == vertices[1..].first_where(v => not walks(both_ways).has((0, v)))
  }
}

test "an extra edge is found in the same place, however large the labels are" (
  drawn: List<(Vertex, Vertex)>,
) {
  edges: List<Edge> = drawn.map(((a, b)) => (Size(a), Size(b)))
  for first in [-2, (1 << 26) - 5, (1 << 26) - 2, Int.max_value() - 2] {
    start = Whole.small(first)
    moved = as_arcs(edges).map(((from, to)) => (from.plus(start), to.plus(start)))
    expect arcs.find_extra(moved) == arcs.find_extra(as_arcs(edges))
  }
}

test "a triangle and a lone vertex have a tree's number of edges, but aren't connected" {
  expect graph(4, [(0, 1), (1, 2), (2, 0)]).find_stranded() == 3
  expect graph(4, [(3, 2), (1, 2), (3, 0)]).find_stranded() is none
}

test "a graph of one vertex or none is connected" {
  expect graph(each(0, 1), []).find_stranded() is none
}

test "a billion vertices cost nothing" {
  sparse = graph(1_000_000_000, [(0, 999_999_999), (999_999_999, 0)])
  expect not sparse.has_enough_edges()
  expect arcs.has_cycle(as_arcs(sparse.edges)) and arcs.find_extra(as_arcs(sparse.edges)) == 1
}

expect Graph.of(2, [(0, 2)]) is none
