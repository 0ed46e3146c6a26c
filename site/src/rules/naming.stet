// Names the tests in a package, as in dro2b. A judge finds a test's group by that number alone.
import ./groups { Group }
import ./sorting { Candidate, Fate }

pub spec fn is_letters(text: [u8]) -> Bool {
  every c in text { c is 'a'..='z' }
}

// The name is the prefix, then 0 for a sample or the subtask's number from 1, and then only
// letters.
pub spec fn is_name_in(name: [u8], prefix: [u8], group: Group) -> Bool {
  start = prefix + signed_decimal(if group is :subtask(position) { position + 1 } else { 0 })
  is_letters(prefix)
    and name.size > start.size
    and name[..start.size] == start
    and is_letters(name[start.size..])
}

// The samples are named in the order of the ticked tests, whichever copy of each is kept.
pub fn name_files(
  prefix: Str,
  subtasks: Size,
  candidates: [Candidate],
  fates: [Fate],
) -> List<Text?> {
  proved require is_letters(prefix)
  claim result.size == fates.size and every at, fate in fates {
    if fate is :placed(group) {
      result[at] is some(file) and is_name_in(file, prefix, group)
    } else {
      result[at] is none
    }
  }

  claim every later, file in result {
    every earlier in 0..later { file is none or file != result[earlier] }
  }

  var order = List<Size>()
  for at, fate in fates {
    if candidates[at].is_sample {
      order.push(if fate is :duplicate(kept) { kept } else { at })
    }
  }

  // Then every test has a turn, and is named unless it has been already.
  spec ticked = order.size
  for at in 0..fates.size {
    invariant order.size == ticked + at and every i in 0..at { order[ticked + i] == i }

    order.push(at)
  }

  var files = List<Text?>.filled(fates.size, none)
  var namer = Namer(prefix, subtasks)
  for turn, at in order {
    invariant every i, fate in fates {
      if files[i] is some(file) {
        fate is :placed(group) and is_name_in(file, namer.prefix, group) and namer.has_given(file)
      } else {
        fate is not :placed(_) or turn <= ticked + i
      }
    }

    if fates[at] is :placed(group) and files[at] is none { files[at] = namer.next(group) }
  }

  files
}

// `counts` has how many names each group has been given, by its number.
type Namer { prefix: Text, counts: List<Size> }
  claim is_letters(@prefix)

fn Namer.new(prefix: Str, subtasks: Size) -> Namer {
  proved require is_letters(prefix)
  claim result.prefix == prefix

  Namer { prefix, counts: List.filled(subtasks + 1, Size(0)) }
}

spec fn Namer.has_given(self, name: [u8]) -> Bool {
  any group: Group {
    @counts.get(group.number()) is some(count)
      and is_name_in(name, @prefix, group)
      and rank(name[@prefix.size + signed_decimal(group.number()).size..]) <= count
  }
}

fn Namer.next(edit self, group: Group) -> Text {
  claim is_name_in(result, @prefix, group) and @prefix == old @prefix
  claim @has_given(result) and not (old self).has_given(result)
  claim every name: Text {
    if (old self).has_given(name) { @has_given(name) }
  }

  name = "{@prefix}{group.number()}{letters(@counts[group.number()])}"
  @counts[group.number()] += 1
  name
}

// So the judge takes a name for a sample's just when it is one.
pub proof fn only_samples_have_zero(name: [u8], prefix: [u8], group: Group) {
  require is_name_in(name, prefix, group)
  claim (name[prefix.size] == '0') == (group == :samples)
}

// The digits in a name can be read in only one way.
pub proof fn names_one_group(name: [u8], prefix: [u8], a: Group, b: Group) {
  require is_name_in(name, prefix, a), is_name_in(name, prefix, b)
  claim a == b
}

// Counts a, b, …, z, aa, ab and so on.
fn letters(index: Size) -> Text {
  claim is_letters(result) and result.size > 0 and rank(result) == index + 1

  last = "{Char(u8(Int('a') + index % 26))}"
  if index < 26 { last } else { letters(index / 26 - 1) + last }
}

// Where some letters come in that count, from 1.
spec fn rank(letters: [u8]) -> Int {
  last = letters.last() else return 0
  26 * rank(letters[..letters.size - 1]) + Int(last) - Int('a') + 1
}
