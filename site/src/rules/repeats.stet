// Finds what breaks a limit such as `distinct (x, y)`, by giving each row a key.
import ./layout { Layout }
import ./lists
import ./meaning
import ./reading { Reading }
import ./values { Run }
import ./words

// Returns the first row whose values an earlier one has too, and those values.
pub fn find(reading: Reading, layout: Layout, fields: [Size], run: Run) -> (Size, Text)? {
  claim (result is none) == meaning.are_distinct(reading, layout, fields, run)

  var keys = List<Text>()
  for at in 0..run.end - run.start {
    invariant keys.size == at and every done, key in keys {
      key == spellings(reading, layout, fields, run.start + done).join(" ")
        and are_spelled(reading, layout, fields, run.start + done)
    }

    keys.push(key_of(reading, layout, fields, run.start + at))
  }

  prove every later in run.start..run.end {
    every earlier in run.start..later {
      (keys[earlier - run.start] != keys[later - run.start])
        == meaning.differ(reading, layout, fields, earlier, later)
    }
  } by {
    keys_tell_rows_apart(reading, layout, fields, earlier, later)
  }

  at = try lists.find_repeat(keys)
  (run.start + at, keys[at])
}

fn key_of(reading: Reading, layout: Layout, fields: [Size], row: Size) -> Text {
  claim result == spellings(reading, layout, fields, row).join(" ")
  claim are_spelled(reading, layout, fields, row)

  parts = fields.map(field => spelled(reading, layout, field, row))
  parts.join(" ")
}

fn spelled(reading: Reading, layout: Layout, field: Size, row: Size) -> Text {
  claim meaning.spelling(reading, layout, field, row) == result.bytes
  claim words.is_word(result)

  column = reading.values.columns[field]
  if layout.names.fields[field].kind == :word {
    reading.words[column.positions[row]]
  } else {
    column.numbers[row].digits()
  }
}

spec fn spellings(reading: Reading, layout: Layout, fields: [Size], row: Int) -> [[u8]] {
  fields.map(field => meaning.spelling(reading, layout, field, row) else [])
}

spec fn are_spelled(reading: Reading, layout: Layout, fields: [Size], row: Int) -> Bool {
  every field in fields {
    meaning.spelling(reading, layout, field, row) is some(word) and not word.has(' ')
  }
}

// Two rows have the same key just when they have the same values in these fields.
proof fn keys_tell_rows_apart(reading: Reading, layout: Layout, fields: [Size], a: Int, b: Int) {
  require are_spelled(reading, layout, fields, a), are_spelled(reading, layout, fields, b)

  spec first = spellings(reading, layout, fields, a)
  spec second = spellings(reading, layout, fields, b)
  claim (first.join(" ") != second.join(" ")) == meaning.differ(reading, layout, fields, a, b)

  if fields.size > 0 {
    splits_back(first)
    splits_back(second)
  }

  prove (first != second) == meaning.differ(reading, layout, fields, a, b)
}

proof fn splits_back(parts: [[u8]]) {
  require parts.size > 0, every part in parts { not part.has(' ') }
  claim parts.join(" ").parts(' ') == parts

  if parts.size > 1 { splits_back(parts[..parts.size - 1]) }
}
