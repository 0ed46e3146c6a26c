fn could_fit(layout_text: Str, widths: List<Size>) -> Bool {
  outline = Outline(layout.parse(layout_text), widths)
  outline.can_finish(outline.first, 0)
}

const queries = "n m\nm lines: u v w\nq\nq lines: k a[k] z"

test could_fit {
  "n\na[n]", [1, 7]                           => true
  "n\na[n]", [1]                              => true
  "n\na[n]", []                               => false
  "n\na[n]", [4]                              => false
  "n\na[n]", [1, 2, 1]                        => false
  "n\na[n]\nb[n]", [1, 2, 3]                  => true
  queries, [2, 1]                             => true
  queries, [2, 3, 3, 1, 2, 9]                 => true
  queries, [2, 3, 2, 1, 2]                    => false
  queries, [2, 3, 1, 2, 1]                    => false
  "t m\nt cases:\n  m lines: a[m]\nz", [2, 1] => true
  "t\nt cases:\n  n\n  a[n]", [1, 1, 1, 3, 1] => true
  "t\nt cases:\n  n\n  a[n]", [1, 1, 2, 3]    => false
}
