// How near one test comes to a bound, which coverage.stet compares across the tests. It's worked
// out as the test is examined, since its values aren't kept after that.
import ./checks
import ./limits { Comparison }
import ./meaning
import ./values { Place, Values }
import ./whole { Whole }

// How near a test comes to a limit such as n ≤ 1000. There `extreme` is 1000, `value` is the test's
// largest n, and `gap` is the difference.
pub data Approach { value: Whole, extreme: Whole, gap: Whole } where not gap.is_below(:small(0))

pub spec fn has_no_gap(approach: Approach?) -> Bool { approach is some(it) and it.gap.value() == 0 }

pub fn nearest(values: Values, comparison: Comparison) -> Approach? {
  claim if comparison.relation is not :equal | :different
      and every row in 0..values.rows(comparison.scope) {
        checks.holds_in_row(values, comparison, row)
      } {
    has_no_gap(result) == any row in 0..values.rows(comparison.scope) {
      meaning.is_at_the_edge(values, comparison, row)
    }
  }

  step = try comparison.relation.step_to_extreme()
  var best: Approach? = none, start = Place { scope: comparison.scope, row: 0 }
  while start.row < values.row_count(comparison.scope) {
    invariant if every row in 0..values.rows(start.scope) {
      checks.holds_in_row(values, comparison, row)
    } {
      has_no_gap(best)
        == any done in 0..start.row { meaning.is_at_the_edge(values, comparison, done) }
    }

    end = values.steady_until(comparison.bound.expression, start)
    value = try furthest_value(values, comparison, start.row, end)
    extreme = (try values.evaluate(comparison.bound.expression, start)).plus(:small(step))
    gap = extreme.minus(value).abs()
    start.row = end
    if best is some(so_far) and not gap.is_below(so_far.gap) { continue }
    best = Approach { value, extreme, gap }
  }

  best
}

spec fn subject_in(values: Values, comparison: Comparison, row: Size) -> Int? {
  values.on_paper(comparison.subject.expression, Place { scope: comparison.scope, row })
}

// The subject's highest value in these rows, or its lowest if the bound is a lower one.
fn furthest_value(values: Values, comparison: Comparison, start: Size, end: Size) -> Whole? {
  claim if start < end
      and every row in start..end { checks.holds_in_row(values, comparison, row) } {
    result is not none
  }

  claim if result is some(furthest) {
    (any row in start..end { subject_in(values, comparison, row) == furthest.value() })
      and every row in start..end {
        subject_in(values, comparison, row) is some(value)
          and if comparison.relation.is_upper() {
            value <= furthest.value()
          } else {
            value >= furthest.value()
          }
      }
  }

  is_upper = comparison.relation.is_upper()
  var furthest: Whole? = none
  for row in start..end {
    value =
      try values.evaluate(comparison.subject.expression, Place { scope: comparison.scope, row })
    if furthest is some(best) and best.is_below(value) != is_upper { continue }
    furthest = value
  }

  furthest
}
