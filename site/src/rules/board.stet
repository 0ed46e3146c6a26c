// All the tests once they've been through the pipeline, as the page shows them.
import ./groups { Group }
import ./naming { Namer }
import ./problem { Problem, Rules }
import ./report { Checked, Report, all_met }
import ./sorting { Candidate, Fate }
import ./submission { Standing, Submission }
import ./words

pub table Status | label: Str {
  needs_approval | "Needs approval"
  unreadable     | "Unreadable"
  outside_limits | "Breaks a limit"
  no_subtask     | "Fits no subtask"
  duplicate      | "Duplicate"
  sorted         | "Sorted"
}

// `file` is what the test is called in the package, such as "dro2b", if it's in it.
pub data Row { submission: Submission, report: Report, fate: Fate, file: Text? = none }

pub fn Row.standing(self) -> Standing { @submission.standing(@report.wording()) }

pub type Board {
  pub readonly problem: Problem,
  pub readonly rules: Rules,
  pub readonly rows: List<Row>,
}
  claim @problem.compile() == :ready(@rules)
  claim every row in @rows { row.report.is_true_of(@rules, row.submission.input) }
  // A test is placed only where it fits, and one that fits anywhere is placed, or its copy is. A
  // copy with a fresh answer is never dropped for one without, nor a confirmed one for one that
  // isn't, or for a later one.
  claim every at, row in @rows {
    match row.fate {
      :placed(group) => row.report.fits(group) and (group == :samples) == row.submission.is_sample
      :left_out => (every subtask: Size { not row.report.fits(:subtask(subtask)) })
        and not (row.submission.is_sample and row.report.fits(:samples))
      :duplicate(kept) => kept < @rows.size
        and @rows[kept].fate is :placed(_)
        and @rows[kept].report.tidied() == row.report.tidied()
        and (row.submission.is_sample or any subtask: Size { row.report.fits(:subtask(subtask)) })
        and (@rows[kept].standing().is_fresh or not row.standing().is_fresh)
        and (row.standing() != :confirmed or (@rows[kept].standing() == :confirmed and kept < at))
    }
  }
  // No test is placed twice.
  claim every later, row in @rows {
    every other in @rows[..later] {
      if row.fate is :placed(_) and other.fate is :placed(_) {
        row.report.tidied() != other.report.tidied()
      }
    }
  }
  // Just the tests that are placed have a file, and it's named for their group.
  claim every row in @rows {
    if row.fate is :placed(group) {
      row.file is some(file) and naming.is_name_in(file, @problem.file_prefix(), group)
    } else {
      row.file is none
    }
  }
  // No two tests have the same file.
  claim every later, row in @rows {
    every earlier in 0..later { row.file is none or row.file != @rows[earlier].file }
  }

pub fn Board.new(
  problem: Problem,
  rules: Rules,
  take examined: List<(Submission, Report)>,
) -> Board {
  proved require problem.compile() == :ready(rules)
  proved require every (sent, found) in examined { found.is_true_of(rules, sent.input) }
  claim result.problem == problem
    and result.rules == rules
    and result.rows.size == (old examined).size
  claim every i, row in result.rows { identical((row.submission, row.report), (old examined)[i]) }

  // A test goes where the coach has moved it, if it fits there, or else in the first that it fits.
  claim every row in result.rows {
    if row.fate is :placed(:subtask(subtask)) {
      if row.submission.pinned_to is some(id)
          and problem.position_of(id) is some(pin)
          and row.report.fits(:subtask(pin)) {
        subtask == pin
      } else {
        every earlier in 0..subtask { not row.report.fits(:subtask(earlier)) }
      }
    }
  }

  fates = sorting.sort(examined.map(((sent, found)) => candidate(problem, sent, found)))
  var rows = List<Row>(), namer = Namer(problem.file_prefix(), rules.subtasks.size)
  for index, (submission, report) in take examined {
    invariant rows.size == index and every i, row in rows {
      identical((row.submission, row.report), (old examined)[i]) and row.fate == fates[i]
    }

    invariant namer.prefix == problem.file_prefix()
    invariant every row in rows {
      if row.file is some(name) { namer.has_given(name) }
    }

    file: Text? = if fates[index] is :placed(group) { namer.next(group) } else { none }
    rows.push(Row { submission, report, fate: fates[index], file })
  }

  Board { problem, rules, rows }
}

fn candidate(problem: Problem, submission: Submission, report: Report) -> Candidate {
  claim result.text == report.tidied()
  claim if not result.fits.is_empty() {
    result.has_answer == submission.standing(report.wording()).is_fresh
      and result.is_confirmed == (submission.standing(report.wording()) == :confirmed)
  }

  claim every group: Group {
    result.fits.has(group) == (report.fits(group) and (group == :samples) == submission.is_sample)
  }

  claim every group in result.fits { result.fits[0].number() <= group.number() }

  checked = report.checked() else return Candidate { text: "", fits: [] }
  standing = submission.standing(report.wording())
  pin = if submission.pinned_to is some(id) { problem.position_of(id) } else { none }
  Candidate {
    text: checked.tidied,
    fits: open_groups(checked, submission.is_sample),
    pinned_to: pin.map(subtask => Group.subtask(subtask)),
    has_answer: standing.is_fresh,
    is_confirmed: standing == :confirmed,
  }
}

fn open_groups(checked: Checked, is_sample: Bool) -> List<Group> {
  if not is_sample {
    return fitting_subtasks(checked).map(subtask => Group.subtask(subtask))
  }

  if all_met(checked.general) { [:samples] } else { [] }
}

pub fn fitting_subtasks(checked: Checked) -> List<Size> {
  var fits = List<Size>()
  if not all_met(checked.general) { return fits }
  for subtask, verdicts in checked.subtasks {
    if all_met(verdicts) { fits.push(subtask) }
  }

  fits
}

pub fn Row.status(self) -> Status {
  match @fate {
    :placed(_) => :sorted
    :duplicate(_) => :duplicate
    :left_out => {
      if not @report.repairs.is_empty() { return :needs_approval }
      checked = @report.checked() else return :unreadable
      if all_met(checked.general) { :no_subtask } else { :outside_limits }
    }
  }
}

// Why a test that's left out is.
fn Row.trouble(self) -> Text {
  match @report.finding {
    :unreadable(line, message) => "Line {line}: {message}"
    :checked(checked) => {
      broken = checked.general.first_where(verdict => verdict.breach is not none)
        else return "It keeps the general limits, but not those of any subtask."

      "Breaks “{broken.limit}”: {broken.breach else ""}."
    }
  }
}

pub fn Board.row(self, id: Int) -> read Row? { @rows.first_where(row => row.submission.id == id) }

pub fn Board.rows_in(self, group: Group) -> List<Row> {
  @rows.filter(row => row.fate == :placed(group))
}

pub fn Board.count(self, status: Status) -> Int { @rows.count(row => row.status() == status) }

// The copy that's kept in place of a duplicate.
fn Board.kept_for(self, row: Row) -> read Row? {
  if row.fate is :duplicate(kept) { @rows[kept] } else { none }
}

// The tests that are left out, with the ones that are quickest to deal with first, and then those
// whose answer is stale.
pub fn Board.needing_attention(self) -> List<Row> {
  found = @rows.filter(row => row.status() != :sorted or row.standing() == :stale)
  found.sorted_by(row => Int(row.status()))
}

// Says in a sentence or two what has become of a test.
pub fn Board.remark_on(self, row: Row) -> Text {
  if @kept_for(row) is some(kept) {
    warning = if answers_disagree(row, kept) { " Their answers disagree!" } else { "" }
    return "The same as {kept.submission.name}, once tidied.{warning}"
  }

  file = row.file else return row.trouble()
  match row.standing() {
    :given | :confirmed => "Will be exported as {file}, with its answer."
    :stale => "Will be exported as {file}, but without its answer, which was for other values."
    :missing => "Will be exported as {file}. It has no answer."
  }
}

pub fn Board.has_disputed_answer(self, row: Row) -> Bool {
  @kept_for(row) is some(kept) and answers_disagree(row, kept)
}

// If two copies of a test come with different answers, somebody's solution is wrong.
fn answers_disagree(a: Row, b: Row) -> Bool {
  a.standing().is_fresh
    and b.standing().is_fresh
    and words.words_of(a.submission.answer.text()) != words.words_of(b.submission.answer.text())
}
