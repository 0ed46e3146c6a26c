// Whether a graph is in one piece, has a cycle or forks, whichever way its edges point.

pub type Edge = (Size, Size)

// Vertices count from 0 here, whatever the test calls them. There may be a billion of them with
// only a few edges, so nothing is allocated for each unless the edges could connect them all.
pub type Graph { pub readonly size: Size, pub readonly edges: List<Edge> }
  claim every edge in @edges { edge.0 < @size and edge.1 < @size }

// It's none if an edge has an end that isn't a vertex.
pub fn Graph.of(size: Size, take edges: List<Edge>) -> Graph? {
  claim (result is none) == any edge in old edges { edge.0 >= size or edge.1 >= size }
  claim if result is some(graph) { graph.size == size and graph.edges == old edges }

  if edges.all(edge => edge.0 < size and edge.1 < size) { Graph { size, edges } } else { none }
}

pub fn Graph.has_enough_edges(self) -> Bool { @size <= @edges.size + 1 }

// These colors, one for each vertex, give both ends of every edge the same color.
spec fn Graph.agrees_with(self, colors: [Bool]) -> Bool {
  colors.size == @size and every edge in @edges { colors[edge.0] == colors[edge.1] }
}

// The vertices can't be split into two sides with no edge between them.
pub spec fn Graph.is_connected(self) -> Bool {
  every colors: List<Bool> {
    if @agrees_with(colors) {
      every vertex in 0..@size { colors[vertex] == colors[0] }
    }
  }
}

// How many ends of these edges are at a vertex.
spec fn degree(edges: [Edge], vertex: Size) -> Int {
  edges.count(edge => edge.0 == vertex) + edges.count(edge => edge.1 == vertex)
}

pub spec fn Graph.has_fork(self) -> Bool {
  any vertex: Size { degree(@edges, vertex) > 2 }
}

// These are union-find's pointers. Each vertex points to itself or to an earlier one, and only to
// one of its own color.
spec fn Graph.are_sound_parents(self, parents: [Size]) -> Bool {
  parents.size == @size
    and (every vertex in 0..@size { parents[vertex] <= vertex })
    and every colors: List<Bool> {
      if @agrees_with(colors) {
        every vertex in 0..@size { colors[parents[vertex]] == colors[vertex] }
      }
    }
}

// `roots` has the vertex at which each one's pointers end.
spec fn are_roots(roots: [Size], parents: [Size]) -> Bool {
  roots.size == parents.size and every vertex, parent in parents {
    parent < roots.size and roots[vertex] == if parent == vertex { vertex } else { roots[parent] }
  }
}

// Finds a vertex that can't be reached from the first one.
pub fn Graph.find_stranded(self) -> Size? {
  require @has_enough_edges()

  claim (result is none) == @is_connected()

  var parents: List<Size> = List.filled_by(@size, vertex => vertex)
  spec var roots = parents[..]
  for at, edge in @edges {
    // Vertices share a root just when the edges so far join them.
    invariant @are_sound_parents(parents) and are_roots(roots, parents)
    invariant every done in @edges[..at] { roots[done.0] == roots[done.1] }

    a = @root_of(edit parents, edge.0, proof_only(roots))
    b = @root_of(edit parents, edge.1, proof_only(roots))
    parents[max(a, b)] = min(a, b)
    spec roots = roots.map(root => if root == max(a, b) { min(a, b) } else { root })
  }

  for vertex in 1..@size {
    // Each vertex so far points to an earlier one, and so by steps to the first.
    invariant every colors: List<Bool> {
      if @agrees_with(colors) {
        every done in 0..min(vertex, @size) { colors[done] == colors[0] }
      }
    }

    if parents[vertex] == vertex {
      spec sides = roots.map(root => root == 0)
      prove @agrees_with(sides) and sides[vertex] != sides[0]
      return vertex
    }
  }

  none
}

// These colors give both ends of each edge before this one the same color.
pub spec fn Graph.agrees_before(self, at: Int, colors: [Bool]) -> Bool {
  colors.size == @size and every done in 0..at { colors[@edges[done].0] == colors[@edges[done].1] }
}

// The edges before this one already join its ends, so no such colors tell those apart.
pub spec fn Graph.closes_cycle(self, at: Int) -> Bool {
  every colors: List<Bool> {
    if @agrees_before(at, colors) { colors[@edges[at].0] == colors[@edges[at].1] }
  }
}

// Finds an edge that closes a cycle.
pub fn Graph.find_closing_edge(self) -> Size? {
  claim if result is some(at) {
    at < @edges.size and @closes_cycle(at)
  } else {
    every at in 0..@edges.size { not @closes_cycle(at) }
  }

  var parents: List<Size> = List.filled_by(@size, vertex => vertex)
  spec var roots = parents[..]
  for at, edge in @edges {
    // Vertices share a root just when the edges so far join them.
    invariant every done in @edges[..at] { roots[done.0] == roots[done.1] }
    invariant every colors: List<Bool> {
      if @agrees_before(at, colors) {
        every vertex in 0..@size {
          roots[vertex] < @size and colors[roots[vertex]] == colors[vertex]
        }
      }
    }

    a = @root_of(edit parents, edge.0, proof_only(roots))
    b = @root_of(edit parents, edge.1, proof_only(roots))
    if a == b { return at }
    spec sides = roots.map(root => root == a)
    prove @agrees_before(at, sides) and sides[edge.0] != sides[edge.1]
    parents[max(a, b)] = min(a, b)
    spec roots = roots.map(root => if root == max(a, b) { min(a, b) } else { root })
  }

  none
}

// This is union-find's search, which halves the path as it goes.
fn Graph.root_of(
  self,
  edit parents: List<Size>,
  start: Size,
  roots: ProofOnly<List<Size>>,
) -> Size {
  proved require start < @size and @are_sound_parents(parents) and are_roots(roots, parents)
  claim result < @size and @are_sound_parents(parents) and are_roots(roots, parents)
  claim result == roots[start] and parents[result] == result
  claim every colors: List<Bool> {
    if @agrees_with(colors) { colors[result] == colors[start] }
  }

  var vertex = start
  while parents[vertex] != vertex {
    parents[vertex] = parents[parents[vertex]]
    vertex = parents[vertex]
  }

  vertex
}

// Finds a vertex that has more than two edges.
pub fn Graph.find_fork(self) -> Size? {
  claim (result is none) == not @has_fork()

  var degrees = Map<Size, Int>()
  for at, (from, to) in @edges {
    invariant every vertex: Size {
      (degrees.get(vertex) else 0) == degree(@edges[..at], vertex) <= 2
    }

    for end in [from, to] {
      degrees.get_or_insert(end, 0) += 1
      if degrees.get(end) == 3 { return end }
    }
  }

  none
}
