// The names that a layout gives to a test's values.

pub type Kind = integer | vertex | word

// A scope is a part of a test that repeats, such as a list, the edges or the cases. Each repetition
// is a row, and a field has one value in each row of its scope.
pub const whole_test = 0

pub data Field { name: Text, kind: Kind, scope: Size }

// Fields and scopes are known by their positions here. A scope comes after its parent.
pub data Names { fields: List<Field> = [], parents: List<Size> = [whole_test] }

pub fn Names.find(self, name: Str) -> Size? {
  Size(try @fields.find_where(field => field.name == name))
}

pub fn Names.add_scope(edit self, parent: Size) -> Size {
  @parents.push(parent)
  @parents.size - 1
}

pub fn Names.is_nested(self) -> Bool {
  for scope, parent in @parents {
    if parent >= scope and parent != whole_test { return false }
  }

  true
}

// A scope counts as being within itself.
pub fn Names.is_within(self, inner: Size, outer: Size) -> Bool {
  var scope = inner
  while scope > outer { scope = @parents[scope] }
  scope == outer
}
