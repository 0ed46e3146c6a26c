// Names the tests in a package, as in dro2b. A judge finds a test's group by that number alone.
import ./groups { Group }

pub spec fn is_letters(text: [u8]) -> Bool {
  every c in text { c is 'a'..='z' }
}

// The name is the prefix, then 0 for a sample or the subtask's number from 1, and then only
// letters.
pub spec fn is_name_in(name: [u8], prefix: [u8], group: Group) -> Bool {
  start = prefix + signed_decimal(if group is :subtask(position) { position + 1 } else { 0 })
  is_letters(prefix)
    and name.size > start.size
    and name[..start.size] == start
    and is_letters(name[start.size..])
}

// `counts` has how many names each group has been given, by its number.
pub type Namer { pub readonly prefix: Text, counts: List<Size> }
  claim is_letters(@prefix)

pub fn Namer.new(prefix: Str, subtasks: Size) -> Namer {
  proved require is_letters(prefix)
  claim result.prefix == prefix

  Namer { prefix, counts: List.filled(subtasks + 1, Size(0)) }
}

pub spec fn Namer.has_given(self, name: [u8]) -> Bool {
  any group: Group {
    @counts.get(group.number()) is some(count)
      and is_name_in(name, @prefix, group)
      and rank(name[@prefix.size + signed_decimal(group.number()).size..]) <= count
  }
}

pub fn Namer.next(edit self, group: Group) -> Text {
  claim is_name_in(result, @prefix, group) and @prefix == old @prefix
  claim @has_given(result) and not (old self).has_given(result)
  claim every name: Text {
    if (old self).has_given(name) { @has_given(name) }
  }

  name = "{@prefix}{group.number()}{letters(@counts[group.number()])}"
  @counts[group.number()] += 1
  name
}

// So the judge takes a name for a sample's just when it is one.
pub proof fn only_samples_have_zero(name: [u8], prefix: [u8], group: Group) {
  require is_name_in(name, prefix, group)
  claim (name[prefix.size] == '0') == (group == :samples)
}

// The digits in a name can be read in only one way.
pub proof fn names_one_group(name: [u8], prefix: [u8], a: Group, b: Group) {
  require is_name_in(name, prefix, a), is_name_in(name, prefix, b)
  claim a == b
}

// Counts a, b, …, z, aa, ab and so on.
fn letters(index: Size) -> Text {
  claim is_letters(result) and result.size > 0 and rank(result) == index + 1

  last = "{Char(u8(Int('a') + index % 26))}"
  if index < 26 { last } else { letters(index / 26 - 1) + last }
}

// Where some letters come in that count, from 1.
spec fn rank(letters: [u8]) -> Int {
  last = letters.last() else return 0
  26 * rank(letters[..letters.size - 1]) + Int(last) - Int('a') + 1
}
