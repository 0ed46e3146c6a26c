// Places a small graph's vertices, so that distances on the page follow distances in the graph.
import random
import ./graph { Edge }

const rounds = 100
const cooling = 0.9

// This angle, in radians, spreads the first positions evenly over a disc.
const golden_angle = 2.39996

pub data Point { x: F64, y: F64 }

// The points fill a frame of this size, centered and without being stretched.
pub fn arrange(size: Size, edges: [Edge], width: F64, height: F64) -> List<Point> {
  distances = hop_counts(size, edges)
  var points = List.filled_by(size, vertex => {
    (radius, angle) = (F64(vertex + 1).sqrt(), F64(vertex) * golden_angle)
    Point { x: radius * angle.cos(), y: radius * angle.sin() }
  })

  var pairs = List<Edge>(), shuffler = random.new(1)
  for a in 0..size {
    for b in 0..a { pairs.push((a, b)) }
  }

  // Large early steps, in a changing order, untangle the graph, and small late ones let it settle.
  for round in 0..rounds {
    heat = F64(size * size) * cooling.pow(F64(round))
    shuffler.shuffle(edit pairs)
    for (a, b) in pairs { nudge(edit points, a, b, F64(distances[a][b]), heat) }
  }

  fitted(points, width, height)
}

// Vertices with no path between them count as being a little further apart than any others.
fn hop_counts(size: Size, edges: [Edge]) -> List<List<Int>> {
  var hops = List.filled(size, List.filled(size, Int(size)))
  for vertex in 0..size { hops[vertex][vertex] = 0 }
  for (a, b) in edges {
    if a != b { (hops[a][b], hops[b][a]) = (1, 1) }
  }

  for via in 0..size {
    for a in 0..size {
      for b in 0..size { hops[a][b] = min(hops[a][b], hops[a][via] + hops[via][b]) }
    }
  }

  apart = (hops.flatten().filter(count => count < size).max() else 0) + 1
  hops.map(row => row.map(count => min(count, apart)))
}

// Moves two points toward being `wanted` apart. Near neighbors pull the hardest.
fn nudge(edit points: List<Point>, a: Size, b: Size, wanted: F64, heat: F64) {
  (dx, dy) = (points[a].x - points[b].x, points[a].y - points[b].y)
  length = max((dx * dx + dy * dy).sqrt(), 0.001)
  share = min(heat / (wanted * wanted), 1.0) * (length - wanted) / length / 2.0
  points[a] = Point { x: points[a].x - dx * share, y: points[a].y - dy * share }
  points[b] = Point { x: points[b].x + dx * share, y: points[b].y + dy * share }
}

fn fitted(points: [Point], width: F64, height: F64) -> List<Point> {
  level = leveled(points)
  (left, right) = extent(level.map(point => point.x))
  (top, bottom) = extent(level.map(point => point.y))
  scale = min(width / max(right - left, 2.0), height / max(bottom - top, 0.001))
  level.map(point => Point {
    x: width / 2.0 + (point.x - (left + right) / 2.0) * scale,
    y: height / 2.0 + (point.y - (top + bottom) / 2.0) * scale,
  })
}

// Turns the points so that their longest axis lies across the frame.
fn leveled(points: [Point]) -> List<Point> {
  count = F64(max(points.size, 1))
  middle = Point {
    x: points.sum(point => point.x) / count,
    y: points.sum(point => point.y) / count,
  }

  centered = points.map(point => Point { x: point.x - middle.x, y: point.y - middle.y })
  skew = centered.sum(point => 2.0 * point.x * point.y)
  angle = skew.atan2(centered.sum(point => point.x * point.x - point.y * point.y)) / 2.0
  centered.map(point => Point {
    x: point.x * angle.cos() + point.y * angle.sin(),
    y: point.y * angle.cos() - point.x * angle.sin(),
  })
}

fn extent(numbers: [F64]) -> (F64, F64) {
  var low = 0.0, high = 0.0
  for number in numbers { (low, high) = (min(low, number), max(high, number)) }
  (low, high)
}
