type Vertex = Int where 0 <= it < 7

test "every vertex is in the frame, and apart from the others" (drawn: List<(Vertex, Vertex)>) {
  points = arrange(7, drawn.map(((a, b)) => (Size(a), Size(b))), 160.0, 100.0)
  for index, a in points {
    expect -0.01 <= a.x <= 160.01 and -0.01 <= a.y <= 100.01
    for b in points[..index] { expect (a.x - b.x).abs() + (a.y - b.y).abs() > 2.0 }
  }
}

test "a path lies across the frame, in order" {
  xs = arrange(4, [(2, 0), (0, 3), (3, 1)], 160.0, 100.0).map(point => point.x)
  expect xs[2] < xs[0] < xs[3] < xs[1] or xs[2] > xs[0] > xs[3] > xs[1]
}

expect arrange(0, [], 160.0, 100.0) == []
expect arrange(1, [(0, 0)], 160.0, 100.0) == [Point { x: 80.0, y: 50.0 }]
