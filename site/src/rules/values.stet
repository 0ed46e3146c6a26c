// The values in one test, filed under the layout's names.
import ./expression { Expression }
import ./names { Names, whole_test }
import ./whole { Whole }

// One row of a scope, such as the fifth edge. Rows are counted through the whole test.
pub data Place { scope: Size, row: Size }

pub const top = Place { scope: whole_test, row: 0 }

// A field's value in each row of its scope, and which of the test's words each one is.
pub data Column { scope: Size, numbers: List<Whole> = [], positions: List<Size> = [] }

// `owners` has an entry for each row, which is the row of the parent scope that it's in.
data Scope { parent: Size, owners: List<Size> = [] }

// The rows from `start` up to `end`, which are all in one row of the parent scope.
pub data Run { owner: Place, start: Size, end: Size }

pub type Values { pub readonly columns: List<Column>, scopes: List<Scope> }

pub fn Values.new(names: Names) -> Values {
  var scopes = names.parents.map(parent => Scope { parent })
  scopes[whole_test].owners.push(0)
  Values { columns: names.fields.map(field => Column { scope: field.scope }), scopes }
}

pub fn Values.row_count(self, scope: Size) -> Size { @scopes[scope].owners.size }

pub fn Values.add_row(edit self, scope: Size, owner: Place) -> Place {
  @scopes[scope].owners.push(owner.row)
  Place { scope, row: @row_count(scope) - 1 }
}

pub fn Values.record(edit self, field: Size, number: Whole, position: Size) {
  @columns[field].numbers.push(number)
  @columns[field].positions.push(position)
}

fn Values.replace(edit self, field: Size, place: Place, number: Whole) {
  row = @row_of(field, place)
  @columns[field].numbers[row] = number
}

// The row that holds a field's value as seen from `place`, which may be in a scope further in.
fn Values.row_of(self, field: Size, place: Place) -> Size {
  @row_around(place, @columns[field].scope)
}

// The row of `outer` that a place is in.
pub fn Values.row_around(self, place: Place, outer: Size) -> Size {
  var scope = place.scope, row = place.row
  while scope > outer {
    row = @scopes[scope].owners[row]
    scope = @scopes[scope].parent
  }

  row
}

pub fn Values.number_at(self, field: Size, place: Place) -> Whole {
  @columns[field].numbers[@row_of(field, place)]
}

pub fn Values.position_at(self, field: Size, place: Place) -> Size {
  @columns[field].positions[@row_of(field, place)]
}

// Splits a scope's rows by the row that they're in, such as the edges of each case. A run may be
// empty.
pub fn Values.runs(self, scope: Size) -> List<Run> {
  Scope { parent, owners } = @scopes[scope]
  List.filled_by(@row_count(parent), row => Run {
    owner: Place { scope: parent, row },
    start: owners.partition_point(owner => owner < row),
    end: owners.partition_point(owner => owner <= row),
  })
}

// It's none for a division by zero, and for a power that can't be worked out.
pub fn Values.evaluate(self, expression: Expression, place: Place) -> Whole? {
  match expression {
    :number(number) => number
    :field(field) => @number_at(field, place)
    :absolute(inner) => (try @evaluate(inner, place)).abs()
    :operation(operator, left, right) => {
      operator.apply(try @evaluate(left, place), try @evaluate(right, place))
    }
    :total(scope, summed) => {
      var total = Whole.small(0)
      for row in 0..@row_count(scope) {
        total = total.plus(try @evaluate(summed, Place { scope, row }))
      }

      total
    }
  }
}

// Changes one field so that an expression such as `n - 1` or `2 * n` comes to `target`, and returns
// that field. If no whole value would do, it changes nothing.
pub fn Values.solve(edit self, expression: Expression, place: Place, target: Whole) -> Size? {
  field = try expression.fields().max()
  was = copy @number_at(field, place)
  guess = @extrapolate(expression, field, place, target)
  @replace(field, place, copy guess else was)
  if @evaluate(expression, place) == target { return field }
  @replace(field, place, was)
  none
}

// Guesses by a straight line through the field's value and the next one, which it leaves there.
fn Values.extrapolate(
  edit self,
  expression: Expression,
  field: Size,
  place: Place,
  target: Whole,
) -> Whole? {
  start = copy @number_at(field, place)
  here = try @evaluate(expression, place)
  @replace(field, place, start.plus(:small(1)))
  slope = (try @evaluate(expression, place)).minus(here)
  start.plus((try target.minus(here).divided_by(slope)).0)
}
