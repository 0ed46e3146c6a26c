// A contest task as the coach describes it, and the rules that the description comes to.
import json { Json }
import ./layout { Layout }
import ./limits { Limit }
import ./meaning
import ./naming
import ./reading { Reading }
import ./syntax { Mistake }

pub type Points = Int where 0 <= it <= 1_000_000, "Give a whole number of points."

pub data Subtask is Json { key id: Int, name: Text = "", points: Points = 0, limits: Text = "" }

// `code` is the short name that begins each file's name, such as "dro".
pub data Problem is Json {
  title: Text = "",
  code: Text = "",
  layout: Text = "",
  limits: Text = "",
  may_renumber: Bool = true,
  subtasks: List<Subtask> = [],
  next_subtask_id: Int = 1,
}

// A subtask's tests have to satisfy the general limits as well as its own.
pub type Rules {
  pub readonly layout: Layout,
  pub readonly general: List<Limit>,
  pub readonly subtasks: List<List<Limit>>,
  pub readonly may_renumber: Bool,
}
  // The general limits cover the range of vertices, though the coach doesn't write that among them.
  claim every reading: Reading {
    if every limit in @general { meaning.is_kept(reading, @layout, limit) } {
      meaning.has_vertices_in_range(reading.values, @layout)
    }
  }

pub type Source = layout | general | subtask(id: Int)
pub data Flaw { source: Source, mistake: Mistake }

pub type Compiled = ready(Rules) | flawed(List<Flaw>)

// Finds the first mistake in each of the texts, though limits can't be read without a layout.
pub fn Problem.compile(self) -> Compiled {
  claim if result is :ready(rules) { rules.subtasks.size == @subtasks.size }

  // No limit that the coach wrote is dropped, or goes to another subtask.
  claim if result is :ready(rules) {
    layout.parse(@layout) == rules.layout
      and rules.general == limits.implied_by(rules.layout) + limits.parse(@limits, rules.layout)
      and every i, subtask in @subtasks {
        rules.subtasks[i] == limits.parse(subtask.limits, rules.layout)
      }
  }

  shape = layout.parse(@layout) catch mistake {
    return :flawed([Flaw { source: :layout, mistake }])
  }

  var flaws = List<Flaw>(), subtasks = List<List<Limit>>()
  general = limits.implied_by(shape) + parse_limits(@limits, shape, :general, edit flaws)
  for subtask in @subtasks {
    subtasks.push(parse_limits(subtask.limits, shape, :subtask(subtask.id), edit flaws))
  }

  if not flaws.is_empty() { return :flawed(flaws) }
  :ready(Rules { layout: shape, general, subtasks, may_renumber: @may_renumber })
}

fn parse_limits(text: Str, shape: Layout, source: Source, edit flaws: List<Flaw>) -> List<Limit> {
  limits.parse(text, shape) catch mistake {
    flaws.push(Flaw { source, mistake })
    []
  }
}

pub fn Problem.add_subtask(edit self, name: Str = "", points: Points = 0, limits: Str = "") {
  @subtasks.push(Subtask { id: @next_subtask_id, name, points, limits })
  @next_subtask_id += 1
}

pub fn Problem.total_points(self) -> Int { @subtasks.sum(subtask => Int(subtask.points)) }

pub fn Problem.position_of(self, subtask_id: Int) -> Size? {
  claim if result is some(at) {
    @subtasks.get(at)?.id == subtask_id
  } else {
    every subtask in @subtasks { subtask.id != subtask_id }
  }

  Size(try @subtasks.find_where(subtask => subtask.id == subtask_id))
}

// A judge finds a test's subtask by the first digit in its name, so the code can only have letters.
pub fn Problem.file_prefix(self) -> Text {
  claim naming.is_letters(result) and result.size > 0

  var prefix = ""
  for letter in @code.lower_ascii().bytes {
    if letter is 'a'..='z' { prefix.push(letter) }
  }

  if prefix.is_empty() { "task" } else { prefix }
}
