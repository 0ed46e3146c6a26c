fn drawn(layout_text: Str, text: Str) -> Picture? {
  shape = layout.parse(layout_text)
  of(shape, reading.read(shape, text))
}

const roads = "n m\nm edges on 1..n: u v"

test "a graph has its lone vertices, and its stray ones are marked" {
  some(Picture { figure: :graph(dots, edges), .. }) =
    drawn(roads, "3 2  0 1  1 3") else panic("no graph")
  expect dots.map(dot => (copy dot.label, dot.is_stray))
    == [("1", false), ("2", false), ("3", false), ("0", true)]
  expect edges == [(3, 0), (0, 2)]
}

test "only the start of a large graph is drawn, and the caption says so" {
  chain = List.filled_by(99, at => "{at + 1} {at + 2}\n").join("")
  expect drawn(roads, "100 99\n" + chain)?.caption == "The first 39 edges of the graph"
}

test "bars rise or fall from zero" {
  expect drawn("n\na[n]", "3  30 -10 10")?.figure
    == :bars([Bar { low: 25, high: 100 }, Bar { low: 0, high: 25 }, Bar { low: 25, high: 50 }])
  expect drawn("n\na[n]", "1 0")?.figure == :bars([Bar { low: 0, high: 0 }])
}

expect drawn("2 lines: word(s)", ".# ##")?.figure == :grid([['.', '#'], ['#', '#']])
expect drawn("a b", "1 2") is none and drawn("n\na[n]", "0") is none
