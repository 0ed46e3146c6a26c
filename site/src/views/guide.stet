// A reference for writing layouts and limits.
import widgets/dialog

data Entry { example: Text, meaning: Text }

fn entry(example: Str, meaning: Str) -> Entry { Entry { example, meaning } }

const layout_entries: List<Entry> = [
  entry("n m k", "One line with three integers."),
  entry("a[n]", "One line with n integers. It can follow its count, as in k b[k]."),
  entry(
    "word(s)",
    "Letters with no spaces between them. Unlike an integer, it keeps leading zeros.",
  ),
  entry("n lines: x y", "n lines of two integers each."),
  entry("m edges on 1..n: u v w", "A graph. The first two values of each line are an edge’s ends."),
  entry("vertex(start)", "Another mention of a vertex, which is renumbered along with the edges."),
  entry("t\nt cases:\n  p\n  c[p]", "The indented lines, t times over."),
]

const limit_entries: List<Entry> = [
  entry("1 <= x, y <= 10^18", "Bounds for every x and y. You can also use <, =, != and ≤."),
  entry("m <= n * (n - 1) / 2", "Exact arithmetic, with + - * / % and ^. Division rounds down."),
  entry("2 * x >= n", "At least half. With n = 5, x >= n / 2 would let in 2."),
  entry("-n / 2 <= y <= n / 2", "A minus sign applies to the whole product or quotient after it."),
  entry("|a| <= 2e9; |s| = n", "A number without its sign, and the length of a word."),
  entry("sum(p) <= 200 000", "A total over the whole test, across all of its cases."),
  entry("distinct a\ndistinct (x, y)", "No value, or no pair, comes twice in its list."),
  entry(
    "sorted a\nincreasing a\npermutation a",
    "Never falling; always rising; each of 1, 2, 3… once.",
  ),
  entry("s in \"a-z\"", "The letters that a word may use. If a dash is one of them, put it last."),
  entry("connected\ntree\npath", "The graph’s shape, whichever way its edges point."),
  entry("simple", "No loops, and at most one edge between two vertices."),
  entry(
    "acyclic",
    "No cycle, going along each edge from its first end to its second. To ignore direction, use forest.",
  ),
  entry(
    "forest",
    "No cycle, whichever way the edges point, so no loop or doubled edge. It needn’t be connected.",
  ),
]

pub view Guide(on.close) {
  <dialog.Dialog class="roomy" aria-label="How to describe a task" on.close={on.close()}>
    <div class="stack">
      <header class="dialog-top">
        <h2>"How to describe a task"</h2>
        <button on.click={on.close()}>"Close"</button>
      </header>
      <h3>"A layout names a test’s values, a line at a time"</h3>
      <Entries entries={layout_entries}/>
      <h3>"Limits go one to a line, and use those names"</h3>
      <Entries entries={limit_entries}/>
    </div>
  </dialog.Dialog>
}

view Entries(entries: [Entry]) {
  <dl>
    for it in entries key it.example { <div><dt>{it.example}</dt><dd>{it.meaning}</dd></div> }
  </dl>
}
