// Names the tests in a package, as in dro2b. A judge finds a test's subtask by that number alone.

pub spec fn is_letters(text: [u8]) -> Bool {
  every c in text { c is 'a'..='z' }
}

// The name is the prefix, then the subtask's number counting from 1, and then only letters.
pub spec fn is_name_in(name: [u8], prefix: [u8], subtask: Size) -> Bool {
  start = prefix + signed_decimal(subtask + 1)
  is_letters(prefix)
    and name.size > start.size
    and name[..start.size] == start
    and is_letters(name[start.size..])
}

// `counts` has how many names each subtask has been given.
pub type Namer { pub readonly prefix: Text, counts: List<Size> }
  claim is_letters(@prefix)

pub fn Namer.new(prefix: Str, subtasks: Size) -> Namer {
  proved require is_letters(prefix)
  claim result.prefix == prefix

  Namer { prefix, counts: List.filled(subtasks, Size(0)) }
}

pub spec fn Namer.has_given(self, name: [u8]) -> Bool {
  any subtask, count in @counts {
    is_name_in(name, @prefix, subtask)
      and rank(name[@prefix.size + signed_decimal(subtask + 1).size..]) <= count
  }
}

pub fn Namer.next(edit self, subtask: Size) -> Text {
  claim is_name_in(result, @prefix, subtask) and @prefix == old @prefix
  claim @has_given(result) and not (old self).has_given(result)
  claim every name: Text {
    if (old self).has_given(name) { @has_given(name) }
  }

  name = "{@prefix}{subtask + 1}{letters(@counts[subtask])}"
  @counts[subtask] += 1
  name
}

// The digits in a name can be read in only one way.
pub proof fn names_one_subtask(name: [u8], prefix: [u8], a: Size, b: Size) {
  require is_name_in(name, prefix, a), is_name_in(name, prefix, b)
  claim a == b
}

// Counts a, b, …, z, aa, ab and so on.
fn letters(index: Size) -> Text {
  claim is_letters(result) and result.size > 0 and rank(result) == index + 1

  last = "{Char(u8(Int('a') + index % 26))}"
  if index < 26 { last } else { letters(index / 26 - 1) + last }
}

// Where some letters come in that count, from 1.
spec fn rank(letters: [u8]) -> Int {
  last = letters.last() else return 0
  26 * rank(letters[..letters.size - 1]) + Int(last) - Int('a') + 1
}
