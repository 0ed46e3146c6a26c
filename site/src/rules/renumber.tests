fn repairs_of(layout_text: Str, text: Str, may_renumber: Bool = true) -> List<Repair> {
  shape = layout.parse(layout_text)
  suggestions(shape, text, reading.read(shape, text), may_renumber)
}

fn suggested(layout_text: Str, text: Str, may_renumber: Bool = true) -> List<Text> {
  found = repairs_of(layout_text, text, may_renumber: may_renumber)
  found.map(repair => "{repair.title}: {repair.after.trim().replace("\n", "/")}")
}

const roads = "n m\nm edges on 1..n: u v w"

test "vertices from 0 are shifted, along with other vertices but not with weights" {
  expect suggested(roads + "\nvertex(s) k", "3 2\n0 1 0\n1 2 9\n2 2")
    == ["Add 1 to every vertex: 3 2/1 2 0/2 3 9/3 2"]
  expect suggested("n\n1 edges on 0..n-1: u v", "2\n1 2")[0]
    == "Subtract 1 from every vertex: 2/0 1"
}

test "scattered labels are packed in order" {
  expect suggested(roads, "3 2\n100000000000000000000 -5 1\n-5 9 1")
    == ["Renumber the vertices: 3 2/3 1 1/1 2 1"]
}

test "with more labels than vertices, only the count can give way" {
  expect suggested(roads, "2 2\n1 2 5\n2 3 5") == ["Change n from 2 to 3: 3 2/1 2 5/2 3 5"]
  expect suggested(roads, "2 2\n0 1 5\n1 2 5") == []
  expect suggested("n\nn - 1 edges on 1..n: u v", "2\n1 5", may_renumber: false) == []
}

test "renumbering is optional, and isn't suggested for vertices that fit" {
  expect suggested(roads, "2 1\n0 1 5", may_renumber: false) == []
  expect suggested(roads, "9 1\n4 7 5") == []
}

test "each case is packed by its own range" {
  expect suggested("t\nt cases:\n  n\n  1 edges on 1..n: u v", "2\n9\n4 7\n2\n30 20")[0]
    == "Renumber the vertices: 2/9/4 7/2/2 1"
}

type Label = Int where -3 <= it <= 8

test "renumbering never merges, splits or reorders vertices" (edges: List<(Label, Label)>) {
  text = "6 {edges.size}\n" + edges.map(((u, v)) => "{u} {v}\n").join("")
  before = edges.flat_map(((u, v)) => [Int(u), Int(v)])
  for repair in repairs_of("n m\nm edges on 1..n: u v", text) {
    numbers = words.words_of(repair.after).filter_map(word => word.to_int())
    after = numbers[2..]
    expect after.size == before.size and after.all(vertex => 1 <= vertex <= numbers[0])
    for i in 0..before.size {
      for j in 0..before.size { expect (before[i] < before[j]) == (after[i] < after[j]) }
    }
  }
}

test "renumbering keeps every digit of a large label" {
  zeros = "0".repeat(400)
  expect suggested("n\n1 edges on 1..n: u v", "1{zeros}1\n0 1{zeros}0")[0]
    == "Add 1 to every vertex: 1{zeros}1/1 1{zeros}1"
  expect suggested("k\n1 edges on k..k+1: u v", "1{zeros}0\n7 5")[0]
    == "Renumber the vertices: 1{zeros}0/1{zeros}1 1{zeros}0"
  expect suggested("n\n1 edges on 1..n: u v", "2\n1 1{zeros}7", may_renumber: false)
    == ["Change n from 2 to a number of over 300 digits: 1{zeros}7/1 1{zeros}7"]
}

test "a count that the cases share is raised to the largest label in any of them" {
  expect suggested("n t\nt cases:\n  1 edges on 1..n: u v", "2 2\n1 9\n1 5", may_renumber: false)
    == ["Change n from 2 to 9: 9 2/1 9/1 5"]
}

test "every suggestion brings every case into range" (cases: List<(Label, Label, Label)>) {
  (layout_text, is_shared) = each(
    ("t n\nt cases:\n  k\n  1 edges on 1..n: u v", true),
    ("t k\nt cases:\n  n\n  1 edges on 1..n: u v", false),
  )

  text = "{cases.size} 3\n" + cases.map(((n, u, v)) => "{n}\n{u} {v}\n").join("")
  for repair in repairs_of(layout_text, text) {
    numbers = words.words_of(repair.after).filter_map(word => word.to_int())
    for case in numbers[2..].chunks(3) {
      last = if is_shared { numbers[1] } else { case[0] }
      expect case[1..].all(vertex => 1 <= vertex <= last)
    }
  }
}
