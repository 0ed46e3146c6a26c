// A bound may be huge, so it mustn't be worked out, copied or subtracted from for each value.
import ./helpers { rules_of }
import ./problem { Problem }
import ./report { Verdict }

fn verdicts(layout: Str, limits: Str, input: Str) -> List<Verdict> {
  report.examine(rules_of(Problem { layout, limits }), input).checked()?.general
    else panic("it's unreadable")
}

const count = 40_000
const k = 100_000

fn for_each_value(text: fn(Int) -> Text) -> Text { List.filled_by(count, text).join("") }

// The values rise and then fall, so that each may be the nearest yet to a bound on either side.
fn value(at: Int) -> Int {
  if at < count / 2 { at } else { -at }
}

// Work on the bound for each value would run into the limit on a test's steps.
test "a huge bound is dealt with at once, wherever its values are" {
  limit = each("a < 3^k", "-3^k <= a", "|a| + 1 <= 10^k - 1", "3^k != a", "a * a < 10^99999")
  (layout, input) = each(
    ("n k\na[n]", "{count} {k}\n" + for_each_value(at => "{value(at)} ")),
    ("n\nn lines: a\nk", "{count}\n" + for_each_value(at => "{value(at)}\n") + "{k}"),
    ("t k\nt cases:\n  n\n  a[n]", "{count} {k}\n" + for_each_value(at => "1\n{value(at)}\n")),
    ("n\nn lines: k a", "{count}\n" + for_each_value(at => "{k} {value(at)}\n")),
  )

  expect report.all_met(verdicts(layout, limit, input))
}

test "and so is a huge range of vertices" {
  input = "{count} {k}\n" + for_each_value(at => "1 {at + 1}\n")
  expect report.all_met(verdicts("m k\nm edges on 1..3^k: u v", "", input))
}

type Small = Int where -4 <= it <= 4
type Exponent = Int where 0 <= it <= 3

data Case { k: Exponent, values: List<Small> }

test "a bound that changes is still applied to each of its own values" (cases: List<Case>) {
  (limit, side, step) = each(("a < 2^k", 1, -1), ("a >= -2^k", -1, 0))
  var input = "{cases.size}\n", gaps = List<(Int, Int)>()
  for it in cases {
    input.add("{it.values.size} {it.k}\n{it.values.map(a => "{a}").join(" ")}\n")
    for a in it.values { gaps.push((a, Int(2).pow(it.k) + step - side * a)) }
  }

  verdict = verdicts("t\nt cases:\n  n k\n  a[n]", limit, input)[0]
  if gaps.first_where(gap => gap.1 < 0) is some((a, _)) {
    expect (verdict.breach else "").starts_with("a is {a},")
  } else {
    expect verdict.breach is none
    expect verdict.approach.map(it => (it.value.digits(), it.gap.digits()))
      == gaps.min_by(gap => gap.1).map(gap => ("{gap.0}", "{gap.1}"))
  }
}
