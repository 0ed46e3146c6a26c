// A layout says what a test's lines hold, as in
//
//     n m
//     a[n]
//     m edges on 1..n: u v w
import ./expression { Expression }
import ./names { Field, Kind, Names, whole_test }
import ./syntax { Line, Mistake }

const max_nesting = 4
const repeat_words: List<Text> = ["lines", "line", "cases", "times"]

// These words begin a limit or an item, so a field can't be named after one. Saved tasks may have
// a field called forest, so that's allowed.
const reserved: List<Text> = [
  "word", "vertex", "in", "distinct", "sorted", "increasing", "permutation",
  "connected", "tree", "path", "simple", "acyclic",
]

// How many rows a scope has, each time that it comes up. `text` is what the coach wrote.
pub data Count { expression: Expression, text: Text, scope: Size }

// One value, or a list of them if it has a count.
pub data Item { field: Size, count: Count? = none }

pub type Part = line(List<Item>) | repeat(count: Count, body: List<Part>)

// Each row of `scope` is an edge between two fields, and vertices run from `first` to `last`.
pub data Edges {
  scope: Size,
  from: Size,
  to: Size,
  first: Expression,
  last: Expression,
  range: Text,
}

pub data Layout { names: Names = Names {}, parts: List<Part> = [], edges: Edges? = none }

type Parser { lines: Deque<Line>, layout: Layout = Layout {} }
  claim @layout.knows_its_vertices()

// The ends of the edges count as vertices, so the graph's range applies to them.
spec fn Layout.knows_its_vertices(self) -> Bool {
  edges = @edges else return true
  @names.fields.get(edges.from)?.kind == :vertex and @names.fields.get(edges.to)?.kind == :vertex
}

pub fn parse(text: Str) -> Layout fails Mistake {
  claim if succeeds { result.knows_its_vertices() }

  var parser = Parser { lines: Deque() }
  for line in take syntax.split(text) { parser.lines.push_back(line) }
  if parser.lines.is_empty() {
    fail Mistake {
      line: 1,
      start: 0,
      end: 0,
      message: "Name what the first line holds, as in: n m",
    }
  }

  parser.layout.parts = parser.parse_block(whole_test)
  check_vertices(parser.layout)
  parser.layout
}

// A block is the lines that are indented further than `indent`.
fn Parser.parse_block(edit self, scope: Size, indent: Int = -1, depth: Size = 0) -> List<Part>
    fails Mistake {
  var parts = List<Part>()
  margin = @lines.first()?.indent
  while @lines.first() is some(next) and next.indent > indent {
    var line = @lines.pop_front() else break
    if line.indent != margin {
      fail line.mistake_in_all("This doesn't line up with the lines above.")
    }

    parts.push(
      if line.has(":") {
        @parse_repeat(edit line, scope, depth)
      } else {
        :line(@parse_items(edit line, scope))
      }
    )
  }

  parts
}

fn Parser.parse_repeat(edit self, edit line: Line, parent: Size, depth: Size) -> Part
    fails Mistake {
  if depth >= max_nesting { fail line.mistake_in_all("This is nested too deeply.") }
  count = @parse_count(edit line, parent)
  if line.eat("edges") {
    return :repeat(count, [@parse_edges(edit line, count.scope)])
  }

  if not repeat_words.any(word => line.eat(word)) {
    fail line.mistake("Expected “lines”, “cases” or “edges” here.")
  }

  line.demand(":")
  if not line.is_at_end() {
    return :repeat(count, [:line(@parse_items(edit line, count.scope))])
  }

  body = @parse_block(count.scope, indent: line.indent, depth: depth + 1)
  if body.is_empty() {
    fail line.mistake("Say what repeats, after the colon or indented below.")
  }

  :repeat(count, body)
}

fn Parser.parse_edges(edit self, edit line: Line, scope: Size) -> Part fails Mistake {
  if @layout.edges is not none {
    fail line.mistake_in_all("A layout can have only one graph.")
  }

  if not line.eat("on") {
    fail line.mistake("Say what the vertices are, as in: edges on 1..n")
  }

  (start, parent) = (line.position, @layout.names.parents[scope])
  first = @parse_known(edit line, parent)
  line.demand("..")
  last = @parse_known(edit line, parent)
  range = line.text_since(start)
  line.demand(":")

  items = @parse_items(edit line, scope)
  if items.size < 2 or not items[..2].all(item => @is_one_number(item)) {
    fail line.mistake_in_all("An edge begins with its two ends, as in: u v")
  }

  (from, to) = (items[0].field, items[1].field)
  for end in [from, to] { @layout.names.fields[end].kind = :vertex }
  @layout.edges = Edges { scope, from, to, first, last, range }
  :line(items)
}

fn Parser.is_one_number(self, item: Item) -> Bool {
  item.count is none and @layout.names.fields[item.field].kind != :word
}

fn Parser.parse_items(edit self, edit line: Line, scope: Size) -> List<Item> fails Mistake {
  var items = List<Item>()
  while not line.is_at_end() {
    items.push(@parse_item(edit line, scope))
    _ = line.eat(",")
  }

  items
}

fn Parser.parse_item(edit self, edit line: Line, scope: Size) -> Item fails Mistake {
  kind: Kind = if line.eat("word") {
    :word
  } else if line.eat("vertex") {
    :vertex
  } else {
    :integer
  }

  if kind != :integer { line.demand("(") }
  name = @parse_new_name(edit line)
  if kind != :integer { line.demand(")") }

  var count: Count? = none
  if line.eat("[") {
    count = @parse_count(edit line, scope)
    line.demand("]")
  }

  @layout.names.fields.push(Field { name, kind, scope: count?.scope else scope })
  Item { field: @layout.names.fields.size - 1, count }
}

fn Parser.parse_new_name(self, edit line: Line) -> Text fails Mistake {
  start = line.position
  name = line.eat_kind(:name) else fail line.mistake("Expected a name here, such as n.")
  if repeat_words.has(name) or name == "edges" {
    fail line.mistake_since(start, "A repeat needs a colon, as in: n lines: x y")
  }

  if reserved.has(name) {
    fail line.mistake_since(start, "“{name}” has a meaning of its own.")
  }

  if @layout.names.find(name) is not none {
    fail line.mistake_since(start, "Something else is already called {name}.")
  }

  name
}

fn Parser.parse_count(edit self, edit line: Line, parent: Size) -> Count fails Mistake {
  start = line.position
  known = @parse_known(edit line, parent)
  Count { expression: known, text: line.text_since(start), scope: @layout.names.add_scope(parent) }
}

// Parses an expression that has a single value by the time a reader gets here.
fn Parser.parse_known(self, edit line: Line, scope: Size) -> Expression fails Mistake {
  start = line.position
  term = expression.parse(edit line, @layout.names)
  if term.has_total or not @layout.names.is_within(scope, term.scope) {
    fail line.mistake_since(start, "This has to be a single number that was read earlier.")
  }

  term.expression
}

fn check_vertices(layout: Layout) fails Mistake {
  for index in layout.fields_of(:vertex) {
    field = layout.names.fields[index]
    if layout.graph_scope() is some(scope) and layout.names.is_within(field.scope, scope) {
      continue
    }

    message = "{field.name} is a vertex, so it needs a line such as: m edges on 1..n: u v"
    fail Mistake { line: 1, start: 0, end: 0, message }
  }
}

// The scope that has one graph in each of its rows.
pub fn Layout.graph_scope(self) -> Size? { @names.parents[(try @edges).scope] }

pub fn Layout.fields_of(self, kind: Kind) -> List<Size> {
  var found = List<Size>()
  for index, field in @names.fields {
    if field.kind == kind { found.push(index) }
  }

  found
}
