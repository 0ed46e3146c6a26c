import random
import ./words

// The test with its counts corrected. A slash is a line break.
fn fitted(layout_text: Str, slashed: Str) -> Text {
  text = slashed.replace("/", "\n")
  widths: List<Size> = words.lines_of(text).map(line => line.size)
  match search(layout.parse(layout_text), words.words_of(text), widths) {
    :fits(corrections) => {
      numbers = Map.of(corrections, it => (it.position, it.number.digits()))
      words.with_replaced(text, numbers).trim_end().replace("\n", "/")
    }
    :cannot_fit => "cannot fit"
    :undecided => "undecided"
  }
}

const cases = "t\nt cases:\n  n\n  a[n]"

test "an empty list needs no line" {
  expect fitted(cases, "2/1/2/1 5") == "2/0/2/1 5"
  expect fitted("n m\nn lines: a[m]\nb[n]", "2 1/7 8 9") == "3 0/7 8 9"
}

test "of several ways, the one with the fewest and smallest changes is found" {
  expect fitted(cases, "3/1/5/4/1 2 3/2/1 5") == "3/1/5/3/1 2 3/2/1 5"
  expect fitted("t\nt cases:\n  n m\n  m lines: u v\n  a[n]", "2/2 2/1 2/7 8/3 1/1 3/4 5 6")
    == "2/2 1/1 2/7 8/3 1/1 3/4 5 6"
}

test "a count that's used twice has one value" {
  expect fitted("n\na[n]\nb[n]", "2/1 2 3/4") == "cannot fit"
  expect fitted("n m\nn lines: a[m]", "2 2/1 2 3/4") == "cannot fit"
  expect fitted("n m\nn lines: x\nm lines: y\na[n]", "1 2/7/8/9/1 2") == "2 1/7/8/9/1 2"
}

test "formulas are solved together" {
  expect fitted("n m\na[n + m]\nb[n - m]", "3 0/1 2 3 4/5 6") == "3 1/1 2 3 4/5 6"
  expect fitted("n m\na[n + m]\nb[n - m]", "2 0/1 2 3/4 5") == "cannot fit"
  expect fitted("n\na[2 ^ n]\nb[n]", "1/1 2 3 4/5 6") == "2/1 2 3 4/5 6"
  expect fitted("n\na[n / 100]\nb[n % 100]", "102/7 8/9") == "201/7 8/9"
  expect fitted("l r\na[r - l]", "1000 1003/7 8") == "1001 1003/7 8"
}

test "a word can't stand for an integer, and its length can't be corrected" {
  expect fitted("n m\nword(w)[n]\na[m]", "2 1/x/y 7") == "cannot fit"
  expect fitted("n m\nword(w)[n]\na[m]", "2 1/x/6 7") == "1 2/x/6 7"
  expect fitted("word(s)\na[|s|]", "abc/1 2") == "cannot fit"
}

test "blank rows keep their count, unless it couldn't be one" {
  tables = "t\nt cases:\n  n m\n  n lines: a[m]\n  n lines: b[m]"
  expect fitted(tables, "1/2 0/1 1/7/8") == "2/2 0/1 1/7/8"
  expect fitted(tables, "2/-5 0/1 1/7/8") == "2/0 0/1 1/7/8"
}

test "many cases with lines that look alike don't use up the tries" {
  set_time_limit(120s)
  expect fitted(cases, "20000/" + "2/7/".repeat(20_000) + "1/7 8")
    == "20001/" + "1/7/".repeat(20_000) + "2/7 8"
}

test "long blocks that look alike and share a count don't use up the tries" {
  set_time_limit(120s)
  rows = "/7 8".repeat(20_000)
  expect fitted("n m\nn lines: a[m]\nn lines: b[m]", "2 10000" + rows) == "10000 2" + rows
  expect fitted("n m\nn lines: x y\nm lines: u v\na[n]\nb[n]", "2 19998{rows}/1 2 3/4")
    == "cannot fit"
}

test "a long list with a line for each value doesn't use up the tries" {
  set_time_limit(120s)
  expect fitted(cases, "1/50000" + "/7".repeat(50_000)).starts_with("25001/")
}

test "a search that would take too long is undecided" {
  set_time_limit(120s)
  expect fitted("x y z\na[x * y * z]\nb[x * y * z]", "1 1 1/" + "7 ".repeat(999) + "/7")
    == "undecided"
}

fn drawn_formula(edit rng: random.Rng, depth: Int) -> Text {
  if depth == 0 or rng.below(4) == 0 {
    return ["n", "n", "m", "m", "1", "2", "3", "20"][rng.below(8)]
  }

  (left, right) = (drawn_formula(edit rng, depth - 1), drawn_formula(edit rng, depth - 1))
  if rng.below(8) == 0 { return "|({left} - {right})|" }
  "({left} {["+", "-", "*", "/", "%", "^"][rng.below(6)]} {right})"
}

// The lines are made to fit drawn counts, so no model has to guess how large those could be.
test "lines that some counts fit are never ruled out, whatever the formulas" (seed: Int) {
  set_time_limit(3m)
  var rng = random.new(seed)
  text = "n m\na[{drawn_formula(edit rng, 2)}]\nb[{drawn_formula(edit rng, 2)}]"
  shape = layout.parse(text) catch _ { return }
  [_, :line([a]), :line([b])] = shape.parts else panic("not two lists")
  for _ in 0..30 {
    numbers = [
      Whole.small(rng.below(60)),
      Whole.small(rng.below(if rng.below(2) == 0 { 6 } else { 60 })),
    ]
    sizes = [a, b].filter_map(item => {
      size = try (try solving.value_of((try item.count).expression, numbers)).to_int()
      if size <= 12 { Size.of(size) } else { none }
    })

    if sizes.size < 2 { continue }
    widths: List<Size> = [Size(2)] + sizes.filter(size => size > 0)
    expect search(shape, List.filled(widths.sum(), "1"), widths) != :cannot_fit
  }
}
