import ./names { Field }

// A count, two lists of numbers and a word.
const known = Names {
  fields: [
    Field { name: "n", kind: :integer, scope: 0 },
    Field { name: "a", kind: :integer, scope: 1 },
    Field { name: "b", kind: :integer, scope: 2 },
    Field { name: "s", kind: :word, scope: 0 },
  ],
  parents: [0, 0, 0],
}

fn term(text: Str) -> Term fails Mistake {
  var line = syntax.split(text).remove(0)
  parse(edit line, known)
}

fn worked_out(text: Str) -> Text {
  :number(number) = term(text).expression else panic("not a constant")
  number.digits()
}

fn complaint(text: Str) -> Text {
  _ = term(text) catch mistake { return mistake.message }
  "none"
}

test "operators bind as they do on paper" {
  expect worked_out("2 + 3 * 4 - 1") == "13"
  expect worked_out("10 - 3 - 2") == "5"
  expect worked_out("-10^2") == "-100"
  expect worked_out("2^3^2") == "512"
  expect worked_out("7 * (7 - 2) / 2 % 10") == "7"
}

test "large constants keep every digit" {
  expect worked_out("10^20 + 7") == "100000000000000000007"
  expect worked_out("2e19 - 1") == "19999999999999999999"
}

test "a term has a value in each row of its innermost name" {
  expect term("n + 1").scope == 0 and term("n * |b|").scope == 2
  expect term("sum(a) + n").scope == 0
  expect term("|s|").expression == :field(3)
}

test "mistakes are explained" {
  expect complaint("n + x") == "Nothing called x has been read."
  expect complaint("s + 1") == "s is a word. For its length, write |s|."
  expect complaint("a + b") == "These come from different lists, so they can't be paired up."
  expect complaint(each("sum(a) - a", "a - sum(a)")).starts_with("A sum covers the whole test")
  expect complaint("(n + 1") == "Expected “)” here."
  expect complaint("n +") == "Expected a number or a name here."
  expect complaint(each("1 / 0", "10^10^10")).starts_with("This divides by zero")
  expect complaint("1e999999999") == "This is too large."
}
