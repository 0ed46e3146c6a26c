// The values in one test, filed under the layout's names.
import ./expression { Expression }
import ./names { Names, whole_test }
import ./whole { Whole }

// One row of a scope, such as the fifth edge. Rows are counted through the whole test.
pub data Place { scope: Size, row: Size }

pub const top = Place { scope: whole_test, row: 0 }

// A field's value in each row of its scope, and which of the test's words each one is.
pub data Column { scope: Size, numbers: List<Whole> = [], positions: List<Size> = [] }

// `owners` has an entry for each row, which is the row of the parent scope that it's in.
data Scope { parent: Size, owners: List<Size> = [] }

// The rows from `start` up to `end`, which are all in one row of the parent scope.
pub data Run { owner: Place, start: Size, end: Size }

pub type Values { pub readonly columns: List<Column>, scopes: List<Scope> }
  claim every scope in 1..@scopes.size { @scopes[scope].parent < scope }
  // Rows come in the order of their owners, and every owner exists.
  claim every scope in @scopes {
    scope.parent < @scopes.size and every row, owner in scope.owners {
      owner < @scopes[scope.parent].owners.size
        and every earlier in 0..row { scope.owners[earlier] <= owner }
    }
  }
  // Every value is in a row, so a limit that holds in every row has skipped none.
  claim every column in @columns {
    column.numbers.size == column.positions.size and column.numbers.size <= @rows(column.scope)
  }

// The place that a row is in, such as the case that an edge belongs to.
pub spec fn Values.owner_of(self, place: Place) -> Place? {
  scope = try @scopes.get(place.scope)
  Place { scope: scope.parent, row: try scope.owners.get(place.row) }
}

spec fn Values.enclosing(self, place: Place, outer: Size) -> Size? {
  decreases place.scope

  if place.scope <= outer { place.row } else { @enclosing(try @owner_of(place), outer) }
}

pub spec fn Values.rows(self, scope: Size) -> Size { @scopes.get(scope)?.owners.size else 0 }

spec fn Values.value_at(self, field: Size, place: Place) -> Int? {
  column = try @columns.get(field)
  (try column.numbers.get(try @enclosing(place, column.scope))).value()
}

// What a formula comes to on paper, with no limit on the size of its numbers.
pub spec fn Values.on_paper(self, formula: Expression, place: Place) -> Int? {
  match formula {
    :number(number) => number.value()
    :field(field) => @value_at(field, place)
    :absolute(inner) => (try @on_paper(inner, place)).abs()
    :operation(operator, left, right) => {
      operator.on_paper(try @on_paper(left, place), try @on_paper(right, place))
    }
    :total(scope, summed) => @total_on_paper(summed, scope, @rows(scope))
  }
}

// The sum over a scope's first `rows` rows.
spec fn Values.total_on_paper(self, summed: Expression, scope: Size, rows: Size) -> Int? {
  claim if result is not none {
    every row in 0..rows { @on_paper(summed, Place { scope, row }) is not none }
  }

  if rows == 0 { return 0 }
  (try @total_on_paper(summed, scope, rows - 1))
    + (try @on_paper(summed, Place { scope, row: rows - 1 }))
}

pub fn Values.new(names: Names) -> Values {
  require names.is_nested()

  var scopes = names.parents.map(parent => Scope { parent })
  scopes[whole_test].owners.push(0)
  Values { columns: names.fields.map(field => Column { scope: field.scope }), scopes }
}

pub fn Values.row_count(self, scope: Size) -> Size { @scopes[scope].owners.size }

pub fn Values.add_row(edit self, scope: Size, owner: Place) -> Place {
  require owner.scope == @scopes[scope].parent and owner.row == @row_count(owner.scope) - 1

  @scopes[scope].owners.push(owner.row)
  Place { scope, row: @row_count(scope) - 1 }
}

pub fn Values.record(edit self, field: Size, number: Whole, position: Size) {
  require @columns[field].numbers.size == @row_count(@columns[field].scope) - 1

  @columns[field].numbers.push(number)
  @columns[field].positions.push(position)
}

fn Values.replace(edit self, field: Size, place: Place, number: Whole) {
  row = @row_of(field, place)
  @columns[field].numbers[row] = number
}

// The row that holds a field's value as seen from `place`, which may be in a scope further in.
fn Values.row_of(self, field: Size, place: Place) -> Size {
  @row_around(place, @columns[field].scope)
}

// The row of `outer` that a place is in.
pub fn Values.row_around(self, place: Place, outer: Size) -> Size {
  claim @enclosing(place, outer) == result

  var scope = place.scope, row = place.row
  while scope > outer {
    invariant @enclosing(Place { scope, row }, outer) == @enclosing(place, outer)

    row = @scopes[scope].owners[row]
    scope = @scopes[scope].parent
  }

  row
}

// It's borrowed because, in JavaScript, a copy made here takes most of a comparison's time.
pub fn Values.number_at(self, field: Size, place: Place) -> read Whole {
  claim @value_at(field, place) == result.value()

  @columns[field].numbers[@row_of(field, place)]
}

pub fn Values.position_at(self, field: Size, place: Place) -> Size {
  @columns[field].positions[@row_of(field, place)]
}

pub spec fn Values.can_own(self, owner: Place, scope: Size) -> Bool {
  @scopes.get(scope)?.parent == owner.scope and owner.row < @rows(owner.scope)
}

// The run has all the rows that its owner has in this scope. Those of earlier owners come before
// it, and those of later ones after.
pub spec fn Values.is_run(self, scope: Size, run: Run) -> Bool {
  @can_own(run.owner, scope)
    and run.start <= run.end <= @rows(scope)
    and every row in 0..@rows(scope) {
      @owner_of(Place { scope, row }) is some(owner)
        and (row < run.start) == (owner.row < run.owner.row)
        and (row < run.end) == (owner.row <= run.owner.row)
    }
}

// Splits a scope's rows by the row that they're in, such as the edges of each case. A run may be
// empty.
pub fn Values.runs(self, scope: Size) -> List<Run> {
  claim every run in result { @is_run(scope, run) }
  claim every run: Run {
    if @is_run(scope, run) { run.owner.row < result.size and result[run.owner.row] == run }
  }

  claim every owner: Place {
    if @can_own(owner, scope) { owner.row < result.size and result[owner.row].owner == owner }
  }

  Scope { parent, owners } = @scopes[scope]
  List.filled_by(@row_count(parent), row => Run {
    owner: Place { scope: parent, row },
    start: owners.partition_point(owner => owner < row),
    end: owners.partition_point(owner => owner <= row),
  })
}

pub fn Values.in_run(self, field: Size, run: Run) -> [Whole] {
  @columns[field].numbers[run.start..run.end]
}

// It's none for a division by zero, and for a power that can't be worked out.
pub fn Values.evaluate(self, expression: Expression, place: Place) -> Whole? {
  spec exact = @on_paper(expression, place)
  claim if result is some(number) {
    exact == number.value()
  } else {
    exact is none or expression.has_power()
  }

  match expression {
    :number(number) => number
    :field(field) => @number_at(field, place)
    :absolute(inner) => (try @evaluate(inner, place)).abs()
    :operation(operator, left, right) => {
      operator.apply(try @evaluate(left, place), try @evaluate(right, place))
    }
    :total(scope, summed) => @total_of(summed, scope)
  }
}

fn Values.total_of(self, summed: Expression, scope: Size) -> Whole? {
  spec exact = @total_on_paper(summed, scope, @rows(scope))
  claim if result is some(number) {
    exact == number.value()
  } else {
    exact is none or summed.has_power()
  }

  var total = Whole.small(0)
  for row in 0..@row_count(scope) {
    invariant @total_on_paper(summed, scope, row) == total.value()

    total = total.plus(try @evaluate(summed, Place { scope, row }))
  }

  total
}

// It has no division by zero, and no power that's too large.
pub spec fn Values.can_work_out(self, expression: Expression, place: Place) -> Bool {
  if @evaluate(expression, place) returns found { found is not none }
}

// Whether each field of the expression has the same value in both places.
fn Values.reads_alike(self, expression: Expression, a: Place, b: Place) -> Bool {
  claim if result { @on_paper(expression, a) == @on_paper(expression, b) }
  claim if @evaluate(expression, a) returns one {
    if @evaluate(expression, b) returns other { one == other or not result }
  }

  match expression {
    :number(_) | :total(_, _) => true
    :field(field) =>
      @row_of(field, a) == @row_of(field, b) or @number_at(field, a) == @number_at(field, b)
    :absolute(inner) => @reads_alike(inner, a, b)
    :operation(_, left, right) => @reads_alike(left, a, b) and @reads_alike(right, a, b)
  }
}

// Returns the end of the rows, from `start` on, for which the expression only has to be worked out
// once. That matters for one such as 2^k, which may have 100,000 digits.
pub fn Values.steady_until(self, expression: Expression, start: Place) -> Size {
  require start.row < @row_count(start.scope)

  claim start.row < result <= @rows(start.scope)
  claim every row in start.row..result {
    @on_paper(expression, Place { ..start, row }) == @on_paper(expression, start)
  }

  claim if @evaluate(expression, start) returns first {
    first is none
      or every row in start.row..result { @can_work_out(expression, Place { ..start, row }) }
  }

  for row in start.row + 1..@row_count(start.scope) {
    if not @reads_alike(expression, Place { ..start, row }, start) { return row }
  }

  @row_count(start.scope)
}

// Changes one field so that an expression such as `n - 1` or `2 * n` comes to `target`, and returns
// that field. It makes one guess, and changes nothing if that's wrong.
//
// This is for suggesting a repair, where a miss only costs a suggestion. `solving.solve` won't do
// here, as it gives up on any formula that isn't a straight line, while a guess may hit: for
// `n * n`, it finds 3 from 2, though not 4 from 1.
pub fn Values.guess_field(edit self, expression: Expression, place: Place, target: Whole) -> Size? {
  field = try expression.fields().max()
  was = copy @number_at(field, place)
  guess = @extrapolate(expression, field, place, target)
  @replace(field, place, copy guess else was)
  if @evaluate(expression, place) == target { return field }
  @replace(field, place, was)
  none
}

// Guesses by a straight line through the field's value and the next one, which it leaves there.
fn Values.extrapolate(
  edit self,
  expression: Expression,
  field: Size,
  place: Place,
  target: Whole,
) -> Whole? {
  start = copy @number_at(field, place)
  here = try @evaluate(expression, place)
  @replace(field, place, start.plus(:small(1)))
  slope = (try @evaluate(expression, place)).minus(here)
  start.plus((try target.minus(here).divided_by(slope)).0)
}
