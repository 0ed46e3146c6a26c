import ./layout

fn formula_of(text: Str) -> Expression {
  [_, :line([item])] = layout.parse("n m\na[{text}]").parts else panic("not one list")
  item.count?.expression else panic("not a list")
}

// Solves for n.
fn solved(text: Str, m: Int, target: Int) -> Solution {
  solve(formula_of(text), 0, [:small(99), :small(m)], :small(target))
}

test solved {
  "n - 1", 0, 4        => :just(:small(5))
  "m - 2 * n", 9, 3    => :just(:small(3))
  "m - 2 * n", 9, 4    => :nothing
  "n * m + |m|", -2, 0 => :just(:small(1))
  "n * m", 0, 0        => :anything
  "n * m", 0, 1        => :nothing
  "n + 1 / m", 0, 1    => :nothing
  "n * (n - 1)", 0, 6  => :unknown
  "n / 2", 0, 3        => :unknown
  "|n|", 0, 3          => :unknown
}

expect followed_field(formula_of(each("m", "m - 1", "m + 2 - 1"))) == 1
expect followed_field(formula_of(each("3", "2 * m", "n + m"))) is none

// The most that n can be, if the formula is at most 1000.
fn limit_of(text: Str, may_be_zero: Bool) -> Int? {
  upper_limit(formula_of(text), 0, 1000, may_be_zero)
}

test limit_of {
  "(n + 7) / 8 * (m / 2)", false => some(8015)
  "n * (n - 1) / 2", false       => some(2002)
  "(n - 100) / 2", true          => some(2102)
  "2 * n + m ^ 2", true          => some(1000)
  "m + n ^ 2", true              => some(1000)
  "2 ^ n - 1", true              => some(64)
  "n * m", true                  => none
  "n * m + 1", false             => none
  "n - m", false                 => none
  "n / m", false                 => none
  "n % 2", false                 => none
}

expect [0, 1].map(field => largest_to_try(formula_of("m * 2 ^ n - 1"), Size(field), 1000))
  == [64, 1000]
