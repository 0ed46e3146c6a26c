// Properties of a graph. Only `has_directed_cycle` cares which way an edge points.
import ./lists

pub type Edge = (Size, Size)

// Vertices count from 0 here, whatever the test calls them. There may be a billion of them with
// only a few edges, so nothing is allocated for each unless the edges could connect them all.
pub type Graph { pub readonly size: Size, pub readonly edges: List<Edge> }
  claim every edge in @edges { edge.0 < @size and edge.1 < @size }

// It's none if an edge has an end that isn't a vertex.
pub fn Graph.of(size: Size, take edges: List<Edge>) -> Graph? {
  if edges.all(edge => edge.0 < size and edge.1 < size) { Graph { size, edges } } else { none }
}

pub fn Graph.has_enough_edges(self) -> Bool { @size <= @edges.size + 1 }

// These colors, one for each vertex, give both ends of every edge the same color.
spec fn Graph.agrees_with(self, colors: [Bool]) -> Bool {
  colors.size == @size and every edge in @edges { colors[edge.0] == colors[edge.1] }
}

// Each vertex points to itself or to an earlier one, and only to one of its own color.
spec fn Graph.is_forest(self, parents: [Size]) -> Bool {
  parents.size == @size
    and (every vertex in 0..@size { parents[vertex] <= vertex })
    and every colors: List<Bool> {
      if @agrees_with(colors) {
        every vertex in 0..@size { colors[parents[vertex]] == colors[vertex] }
      }
    }
}

// Finds a vertex that can't be reached from the first one.
pub fn Graph.find_stranded(self) -> Size? {
  require @has_enough_edges()

  // If there's none, the vertices can't be split into two sides with no edge between them.
  claim if result is none {
    every colors: List<Bool> {
      if @agrees_with(colors) {
        every vertex in 0..@size { colors[vertex] == colors[0] }
      }
    }
  }

  var parents: List<Size> = List.filled_by(@size, vertex => vertex)
  for edge in @edges {
    invariant @is_forest(parents)

    a = @root_of(edit parents, edge.0)
    b = @root_of(edit parents, edge.1)
    parents[max(a, b)] = min(a, b)
  }

  for vertex in 1..@size {
    // Each vertex so far points to an earlier one, and so by steps to the first.
    invariant every colors: List<Bool> {
      if @agrees_with(colors) {
        every done in 0..min(vertex, @size) { colors[done] == colors[0] }
      }
    }

    if parents[vertex] == vertex { return vertex }
  }

  none
}

// This is union-find's search, which halves the path as it goes.
fn Graph.root_of(self, edit parents: List<Size>, start: Size) -> Size {
  proved require start < @size and @is_forest(parents)
  claim result < @size and @is_forest(parents)
  claim every colors: List<Bool> {
    if @agrees_with(colors) { colors[result] == colors[start] }
  }

  var vertex = start
  while parents[vertex] != vertex {
    parents[vertex] = parents[parents[vertex]]
    vertex = parents[vertex]
  }

  vertex
}

// Finds an edge that's a loop, or that joins the same two vertices as an earlier one.
pub fn Graph.find_extra_edge(self) -> Size? {
  claim if result is none {
    every later, b in @edges {
      b.0 != b.1
        and every earlier in 0..later { @edges[earlier] != b and @edges[earlier] != (b.1, b.0) }
    }
  }

  if @edges.find_where(edge => edge.0 == edge.1) is some(at) { return at }
  lists.find_repeat(@edges.map(edge => (min(edge.0, edge.1), max(edge.0, edge.1))))
}

// Finds a vertex that has more than two edges.
pub fn Graph.find_fork(self) -> Size? {
  var degrees = Map<Size, Int>()
  for (from, to) in @edges {
    for end in [from, to] {
      degrees.get_or_insert(end, 0) += 1
      if degrees.get(end) == 3 { return end }
    }
  }

  none
}

// Removes vertices that no edge points to, for as long as there are any. Only a cycle can keep an
// edge from being removed with them.
pub fn Graph.has_directed_cycle(self) -> Bool {
  var targets = Map<Size, List<Size>>(), incoming = Map<Size, Int>()
  for (from, to) in @edges {
    targets.get_or_insert(from, []).push(to)
    incoming.get_or_insert(to, 0) += 1
  }

  var ready = targets.keys().filter(vertex => not incoming.has(vertex)), removed = 0
  while ready.pop() is some(vertex) {
    for to in targets.get(vertex) else continue {
      removed += 1
      incoming.get_or_insert(to, 0) -= 1
      if incoming.get(to) == 0 { ready.push(to) }
    }
  }

  removed < @edges.size
}
