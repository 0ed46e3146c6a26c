// Pairs the inputs that the model solution read with the outputs that it gave.
import ./intake { Dropped, is_answer, stem }
import ./wording { single_spaced }

pub table Reason | label: Str {
  not_text       | "It can’t be read as UTF-8 text."
  no_input       | "There’s no input of the same name."
  no_output      | "There’s no output of the same name."
  clashing_name  | "The name was given twice, with different contents."
  blank_output   | "The output is blank."
  disputed       | "Another pair has the same input, and an output that disagrees."
  no_test        | "No test would be exported with the words of this input."
}

// The files of one name, and why they aren't used.
pub data Unused { files: List<Text>, reason: Reason }

// `input` is single-spaced, and `output` is just as it came.
pub data Pair { files: List<Text>, input: Text, output: Text }

pub data Pairing { pairs: List<Pair> = [], unused: List<Unused> = [] }

// The pair is an input and an output that were given under one name.
pub spec fn Pair.is_among(self, files: [Dropped]) -> Bool {
  any input in files {
    not is_answer(input.name) and single_spaced(input.contents) == @input and any output in files {
      is_answer(output.name)
        and stem(output.name) == stem(input.name)
        and output.contents == @output
    }
  }
}

// `not_text` names the files that were given but couldn't be read.
pub fn pair_up(files: [Dropped], not_text: [Text]) -> Pairing {
  claim every pair in result.pairs { pair.is_among(files) and single_spaced(pair.output) != "" }
  claim every a in result.pairs {
    every b in result.pairs {
      a.input != b.input or single_spaced(a.output) == single_spaced(b.output)
    }
  }

  var found = List<Pair>()
  var unused = distinct(not_text).map(name => Unused { files: [copy name], reason: :not_text })
  for name in distinct(files.map(file => Text(stem(file.name)))) {
    invariant every pair in found { pair.is_among(files) and single_spaced(pair.output) != "" }

    pair = pair_named(name, files, not_text) catch why {
      unused.push(why)
      continue
    }

    found.push(pair)
  }

  var pairs = List<Pair>()
  for pair in found {
    invariant every kept in pairs {
      found.has(kept) and every other in found {
        other.input != kept.input or agree(other.output, kept.output)
      }
    }

    if found.any(other => other.input == pair.input and not agree(other.output, pair.output)) {
      unused.push(Unused { files: pair.files, reason: :disputed })
    } else {
      pairs.push(pair)
    }
  }

  Pairing { pairs, unused }
}

fn pair_named(name: Str, files: [Dropped], not_text: [Text]) -> Pair fails Unused {
  claim if succeeds {
    result.is_among(files) and single_spaced(result.output) != ""
  }

  named = files.filter(file => stem(file.name) == name)
  names = distinct(named.map(file => copy file.name))
  if names.any(it => not_text.has(it)) or have_a_clash(named) {
    fail Unused { files: names, reason: :clashing_name }
  }

  input = named.first_where(file => not is_answer(file.name))
    else fail Unused { files: names, reason: :no_input }
  output = named.first_where(file => is_answer(file.name))
    else fail Unused { files: names, reason: :no_output }

  if single_spaced(output.contents) == "" { fail Unused { files: names, reason: :blank_output } }
  Pair { files: names, input: single_spaced(input.contents), output: output.contents }
}

fn have_a_clash(named: [Dropped]) -> Bool {
  named.any(
    a => named.any(b => is_answer(a.name) == is_answer(b.name) and a.contents != b.contents)
  )
}

fn agree(a: Str, b: Str) -> Bool { a == b or single_spaced(a) == single_spaced(b) }

fn distinct(names: [Text]) -> List<Text> {
  var seen = Set<Text>()
  names.filter(name => seen.add(name))
}
