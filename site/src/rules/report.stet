// Runs one test through the pipeline: parse, tidy, renumber and check.
import ./approach { Approach, has_no_gap }
import ./checks
import ./groups { Group }
import ./layout { Layout }
import ./limits { Limit }
import ./meaning
import ./miscounts
import ./names { whole_test }
import ./picture { Picture }
import ./problem { Rules }
import ./reading { Reading }
import ./renumber
import ./repairs
import ./submission { Repair }
import ./tidy { Fix }
import ./values
import ./wording { Wording }
import ./words

// `line` is where in the tidied test the breach is.
pub data Verdict {
  limit: Text,
  breach: Text? = none,
  line: Size? = none,
  approach: Approach? = none,
}

pub data Checked {
  tidied: Text,
  wording: Wording,
  fixes: List<Fix>,
  has_lost_zeros: Bool,
  summary: Text,
  picture: Picture?,
  general: List<Verdict>,
  subtasks: List<List<Verdict>>,
}

// A test that could be read in two ways counts as unreadable, until the coach chooses one.
pub type Finding = unreadable(line: Size, message: Text) | checked(Checked)

pub data Report { finding: Finding, repairs: List<Repair> }

pub fn all_met(verdicts: [Verdict]) -> Bool { verdicts.all(verdict => verdict.breach is none) }

pub fn Checked.fitting_subtasks(self) -> List<Size> {
  var fits = List<Size>()
  if not all_met(@general) { return fits }
  for subtask, verdicts in @subtasks {
    if all_met(verdicts) { fits.push(subtask) }
  }

  fits
}

// The test was checked, and broke none of the general limits or a subtask's own. Samples have no
// limits of their own.
pub spec fn Report.fits(self, group: Group) -> Bool {
  @finding is :checked(checked)
    and (every verdict in checked.general { verdict.breach is none })
    and if group is :subtask(subtask) {
      checked.subtasks.get(subtask) is some(own) and every verdict in own { verdict.breach is none }
    }
}

pub spec fn Report.tidied(self) -> Str {
  if @finding is :checked(checked) { checked.tidied } else { "" }
}

pub fn Report.checked(self) -> read Checked? {
  if @finding is :checked(checked) { checked } else { none }
}

// It's none if the test can't be exported under any limits.
pub fn Report.wording(self) -> read Wording? { (try @checked()).wording }

// The test has no doubtful counts, and its verdicts are about the very text that it's tidied to.
pub spec fn Checked.is_true_of(self, rules: Rules, input: Str) -> Bool {
  reading.read(rules.layout, input) returns typed
    and miscounts.doubt_about(rules.layout, input, typed) is none
    and @tidied == tidy.write(typed)
    and @wording.is_of(input, @tidied)
    and reading.read(rules.layout, @tidied) returns found
    and are_verdicts(@general, found, rules.layout, rules.general)
    and @subtasks.size == rules.subtasks.size
    and every i, own in rules.subtasks { are_verdicts(@subtasks[i], found, rules.layout, own) }
}

spec fn are_verdicts(verdicts: [Verdict], found: Reading, layout: Layout, limits: [Limit]) -> Bool {
  verdicts.size == limits.size
    and every i, limit in limits { is_verdict(verdicts[i], found, layout, limit) }
}

spec fn is_verdict(verdict: Verdict, found: Reading, layout: Layout, limit: Limit) -> Bool {
  (verdict.breach is none) == checks.satisfies(found, layout, limit)
    and if verdict.breach is none and meaning.is_bound(limit) {
      has_no_gap(verdict.approach) == meaning.meets_exactly(found.values, limit)
    }
}

// A test goes unchecked only if it can't be read, or its counts are in doubt.
pub spec fn Report.is_true_of(self, rules: Rules, input: Str) -> Bool {
  if @finding is :checked(checked) { return checked.is_true_of(rules, input) }
  if reading.read(rules.layout, input) returns typed {
    miscounts.doubt_about(rules.layout, input, typed) is not none
  } else {
    true
  }
}

pub fn examine(rules: Rules, input: Str) -> Report {
  claim result.is_true_of(rules, input)

  typed = reading.read(rules.layout, input) catch why {
    return Report {
      finding: :unreadable(words.line_of(input, why.position), why.message),
      repairs: repairs.for_unreadable(rules.layout, input, why),
    }
  }

  // Most long tests are tidy already, and then no line break would move.
  tidied = tidy.write(typed)
  if words.with_plain_blanks(input) != tidied
      and miscounts.doubt_about(rules.layout, input, typed) is some(doubt) {
    return Report {
      finding: :unreadable(words.line_of(input, doubt.position), doubt.message),
      repairs: repairs.for_doubtful(rules.layout, input, typed, doubt),
    }
  }

  found = reading.read_again(rules.layout, tidied, input, typed) catch _ {
    panic("a tidied test can't be read")
  }

  fixes = tidy.fixes(input, tidied)
  checked = Checked {
    wording: if fixes.has(:spelling) { :respelled(found.words.join(" ")) } else { :as_typed },
    fixes,
    has_lost_zeros: tidy.drops_zeros(input, tidied),
    tidied,
    summary: summary_of(rules, found),
    picture: picture.of(rules.layout, found),
    general: judge_all(found, rules.layout, rules.general),
    subtasks: rules.subtasks.map(own => judge_all(found, rules.layout, own)),
  }

  // The general limits include the range of vertices, so there's nothing to renumber.
  if all_met(checked.general) { return Report { finding: :checked(checked), repairs: [] } }
  Report {
    finding: :checked(checked),
    repairs: renumber.suggestions(rules.layout, input, found, rules.may_renumber),
  }
}

fn judge_all(found: Reading, layout: Layout, limits: [Limit]) -> List<Verdict> {
  claim are_verdicts(result, found, layout, limits)

  limits.map(limit => judge(found, layout, limit))
}

fn judge(found: Reading, layout: Layout, limit: Limit) -> Verdict {
  claim is_verdict(result, found, layout, limit)

  if checks.find_breach(found, layout, limit) is some(breach) {
    line = breach.position.map(
      position => Size(1 + found.slots[..position].sum(it => Int(it.line_ends)))
    )
    return Verdict { limit: limit.text, breach: breach.message, line }
  }

  :compare(comparison) = limit.rule else return Verdict { limit: limit.text }
  Verdict { limit: limit.text, approach: approach.nearest(found.values, comparison) }
}

// The first few values that a test has just one of, such as "n=5, m=4".
fn summary_of(rules: Rules, found: Reading) -> Text {
  var parts = List<Text>()
  for index, field in rules.layout.names.fields {
    if field.scope != whole_test or parts.size == 3 { continue }
    number = found.values.number_at(index, values.top).for_reading()
    parts.push(
      if field.kind == :word { "|{field.name}|={number}" } else { "{field.name}={number}" }
    )
  }

  parts.join(", ")
}
