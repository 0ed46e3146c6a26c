// All the tests once they've been through the pipeline, as the page shows them.
import ./groups { Group }
import ./naming { Namer }
import ./problem { Problem, Rules }
import ./report { Checked, Report, all_met }
import ./sorting { Candidate, Fate }
import ./submission { Move, Standing, Submission }
import ./words

pub table Status | label: Str {
  needs_approval | "Needs approval"
  unreadable     | "Unreadable"
  outside_limits | "Breaks a limit"
  no_subtask     | "Fits no subtask"
  duplicate      | "Duplicate"
  sorted         | "Sorted"
}

// `file` is what the test is called in the package, such as "dro2b", if it's in it.
pub data Row { submission: Submission, report: Report, fate: Fate, file: Text? = none }

pub fn Row.standing(self) -> Standing { @submission.standing(@report.wording()) }

// The coach has ticked this test as a sample, or a copy of it.
pub spec fn is_sampled(report: Report, rows: [Row]) -> Bool {
  any row in rows {
    row.submission.is_sample
      and row.report.finding is :checked(checked)
      and checked.tidied == report.tidied()
  }
}

pub type Board {
  pub readonly problem: Problem,
  pub readonly rules: Rules,
  pub readonly rows: List<Row>,
}
  claim @problem.compile() == :ready(@rules)
  claim every row in @rows { row.report.is_true_of(@rules, row.submission.input) }
  // A test is placed only where it fits, and one that fits anywhere is placed, or its copy is. A
  // copy with a fresh answer is never dropped for one without, nor a confirmed one for one that
  // isn't, or for a later one.
  claim every at, row in @rows {
    match row.fate {
      :placed(group) =>
        row.report.fits(group) and (group == :samples) == is_sampled(row.report, @rows)
      :left_out => (every subtask: Size { not row.report.fits(:subtask(subtask)) })
        and not (is_sampled(row.report, @rows) and row.report.fits(:samples))
      :duplicate(kept) => kept < @rows.size
        and @rows[kept].fate is :placed(_)
        and @rows[kept].report.tidied() == row.report.tidied()
        and (is_sampled(row.report, @rows)
          or any subtask: Size { row.report.fits(:subtask(subtask)) })
        and (@rows[kept].standing().is_fresh or not row.standing().is_fresh)
        and (row.standing() != :confirmed or (@rows[kept].standing() == :confirmed and kept < at))
    }
  }
  // No test is placed twice.
  claim every later, row in @rows {
    every other in @rows[..later] {
      if row.fate is :placed(_) and other.fate is :placed(_) {
        row.report.tidied() != other.report.tidied()
      }
    }
  }
  // Just the tests that are placed have a file, and it's named for their group.
  claim every row in @rows {
    if row.fate is :placed(group) {
      row.file is some(file) and naming.is_name_in(file, @problem.file_prefix(), group)
    } else {
      row.file is none
    }
  }
  // No two tests have the same file.
  claim every later, row in @rows {
    every earlier in 0..later { row.file is none or row.file != @rows[earlier].file }
  }

pub fn Board.new(
  problem: Problem,
  rules: Rules,
  take examined: List<(Submission, Report)>,
) -> Board {
  proved require problem.compile() == :ready(rules)
  proved require every (sent, found) in examined { found.is_true_of(rules, sent.input) }
  claim result.problem == problem
    and result.rules == rules
    and result.rows.size == (old examined).size
  claim every i, row in result.rows { identical((row.submission, row.report), (old examined)[i]) }

  // An input goes where the coach last moved any copy of it, if it fits there, or else in the first
  // subtask that it fits. So it doesn't matter which copy is exported.
  claim every row in result.rows {
    if row.fate is :placed(:subtask(subtask)) {
      every move: Move {
        if is_latest_move(move, row.report.tidied(), old examined) {
          if move.subtask_id is some(id)
              and problem.position_of(id) is some(chosen)
              and row.report.fits(:subtask(chosen)) {
            subtask == chosen
          } else {
            every earlier in 0..subtask { not row.report.fits(:subtask(earlier)) }
          }
        }
      }
    }
  }

  // A ticked test gives way to an unticked copy only for the sake of that one's answer.
  claim every row in result.rows {
    if row.submission.is_sample and row.fate is :duplicate(kept) {
      other = result.rows[kept]
      other.submission.is_sample
        or other.standing() == :confirmed
        or (other.standing().is_fresh and not row.standing().is_fresh)
    }
  }

  (sampled, moves) = (sampled_texts(examined), latest_moves(examined))
  candidates = examined.map(((sent, found)) => candidate(problem, sent, found, sampled, moves))
  fates = sorting.sort(candidates)
  files = name_files(problem, candidates, fates)
  var rows = List<Row>()
  for index, (submission, report) in take examined {
    invariant rows.size == index and every i, row in rows {
      identical((row.submission, row.report), (old examined)[i])
        and row.fate == fates[i]
        and row.file == files[i]
    }

    rows.push(Row { submission, report, fate: fates[index], file: files[index] })
  }

  Board { problem, rules, rows }
}

// A sample's input is in the statement, so no copy of it may earn points either.
fn sampled_texts(examined: [(Submission, Report)]) -> Set<Text> {
  claim every text: Text {
    result.has(text) == any (sent, found) in examined {
      sent.is_sample and found.finding is :checked(checked) and checked.tidied == text
    }
  }

  var texts = Set<Text>()
  for (sent, found) in examined {
    if sent.is_sample and found.checked() is some(checked) { _ = texts.add(checked.tidied) }
  }

  texts
}

// Some test that's tidied to this text has the move, and none has a later one.
spec fn is_latest_move(move: Move, text: Str, examined: [(Submission, Report)]) -> Bool {
  (any (sent, found) in examined {
    found.finding is :checked(checked) and checked.tidied == text and sent.move() == move
  })
    and every (sent, found) in examined {
      if found.finding is :checked(checked) and checked.tidied == text {
        not sent.move().is_after(move)
      }
    }
}

// An input that has never been moved is left out.
fn latest_moves(examined: [(Submission, Report)]) -> Map<Text, Move> {
  claim every text, move in result { is_latest_move(move, text, examined) }
  claim every (sent, found) in examined {
    if found.finding is :checked(checked) { result.has(checked.tidied) or sent.move() == Move {} }
  }

  var moves = Map<Text, Move>()
  for (sent, found) in examined {
    checked = found.checked() else continue
    if sent.move().is_after(moves.get(checked.tidied) else Move {}) {
      moves[checked.tidied] = sent.move()
    }
  }

  moves
}

// The samples are named in the order of the ticked tests, whichever copy of each is kept.
fn name_files(problem: Problem, candidates: [Candidate], fates: [Fate]) -> List<Text?> {
  claim result.size == fates.size and every at, fate in fates {
    if fate is :placed(group) {
      result[at] is some(file) and naming.is_name_in(file, problem.file_prefix(), group)
    } else {
      result[at] is none
    }
  }

  claim every later, file in result {
    every earlier in 0..later { file is none or file != result[earlier] }
  }

  var order = List<Size>()
  for at, fate in fates {
    if candidates[at].is_sample {
      order.push(if fate is :duplicate(kept) { kept } else { at })
    }
  }

  // Then every test has a turn, and is named unless it has been already.
  spec ticked = order.size
  for at in 0..fates.size {
    invariant order.size == ticked + at and every i in 0..at { order[ticked + i] == i }

    order.push(at)
  }

  var files = List<Text?>.filled(fates.size, none)
  var namer = Namer(problem.file_prefix(), problem.subtasks.size)
  for turn, at in order {
    invariant every i, fate in fates {
      if files[i] is some(file) {
        fate is :placed(group)
          and naming.is_name_in(file, namer.prefix, group)
          and namer.has_given(file)
      } else {
        fate is not :placed(_) or turn <= ticked + i
      }
    }

    if fates[at] is :placed(group) and files[at] is none { files[at] = namer.next(group) }
  }

  files
}

fn candidate(
  problem: Problem,
  submission: Submission,
  report: Report,
  sampled: Set<Text>,
  moves: Map<Text, Move>,
) -> Candidate {
  claim result.text == report.tidied()
  claim if not result.fits.is_empty() {
    result.standing == submission.standing(report.wording())
      and result.is_sample == submission.is_sample
  }

  claim every group: Group {
    result.fits.has(group)
      == (report.fits(group) and (group == :samples) == sampled.has(report.tidied()))
  }

  claim result.fits.is_empty()
    or sampled.has(report.tidied())
    or any subtask: Size { report.fits(:subtask(subtask)) }

  claim if result.fits.first() is some(:subtask(first)) {
    every earlier in 0..first { not report.fits(:subtask(earlier)) }
  }

  checked = report.checked() else return Candidate { text: "", fits: [] }
  chosen = if moves.get(checked.tidied)?.subtask_id is some(id) {
    problem.position_of(id)
  } else {
    none
  }

  Candidate {
    text: checked.tidied,
    fits: open_groups(checked, sampled.has(checked.tidied)),
    moved_to: chosen.map(subtask => Group.subtask(subtask)),
    standing: submission.standing(report.wording()),
    is_sample: submission.is_sample,
  }
}

fn open_groups(checked: Checked, is_sample: Bool) -> List<Group> {
  if not is_sample {
    return fitting_subtasks(checked).map(subtask => Group.subtask(subtask))
  }

  if all_met(checked.general) { [:samples] } else { [] }
}

pub fn fitting_subtasks(checked: Checked) -> List<Size> {
  var fits = List<Size>()
  if not all_met(checked.general) { return fits }
  for subtask, verdicts in checked.subtasks {
    if all_met(verdicts) { fits.push(subtask) }
  }

  fits
}

pub fn Row.status(self) -> Status {
  match @fate {
    :placed(_) => :sorted
    :duplicate(_) => :duplicate
    :left_out => {
      if not @report.repairs.is_empty() { return :needs_approval }
      checked = @report.checked() else return :unreadable
      if all_met(checked.general) { :no_subtask } else { :outside_limits }
    }
  }
}

// Why a test that's left out is.
fn Row.trouble(self) -> Text {
  match @report.finding {
    :unreadable(line, message) => "Line {line}: {message}"
    :checked(checked) => {
      broken = checked.general.first_where(verdict => verdict.breach is not none)
        else return "It keeps the general limits, but not those of any subtask."

      "Breaks “{broken.limit}”: {broken.breach else ""}."
    }
  }
}

pub fn Board.row(self, id: Int) -> read Row? { @rows.first_where(row => row.submission.id == id) }

// They're in the order of their files, where z comes before aa.
pub fn Board.rows_in(self, group: Group) -> List<Row> {
  var found = @rows.filter(row => row.fate == :placed(group))
  found.sort_by(row => (row.file?.size else 0, row.file else ""))
  found
}

pub fn Board.count(self, status: Status) -> Int { @rows.count(row => row.status() == status) }

// The copy that's kept in place of a duplicate.
fn Board.kept_for(self, row: Row) -> read Row? {
  if row.fate is :duplicate(kept) { @rows[kept] } else { none }
}

// The ticked copy that a test is exported in place of, if it isn't ticked itself.
fn Board.stood_in_for(self, row: Row) -> read Row? {
  if row.fate != :placed(:samples) or row.submission.is_sample { return none }
  @rows.first_where(it => it.submission.is_sample and @kept_for(it)?.file == row.file)
}

// The tests that are left out, with the ones that are quickest to deal with first, and then those
// whose answer is stale.
pub fn Board.needing_attention(self) -> List<Row> {
  found = @rows.filter(row => row.status() != :sorted or row.standing() == :stale)
  found.sorted_by(row => Int(row.status()))
}

// Says in a sentence or two what has become of a test.
pub fn Board.remark_on(self, row: Row) -> Text {
  if @kept_for(row) is some(kept) {
    warning = if answers_disagree(row, kept) { " Their answers disagree!" } else { "" }
    sample = if kept.fate == :placed(:samples) { "the sample " } else { "" }
    return "The same as {sample}{kept.submission.name}, once tidied.{warning}"
  }

  file = row.file else return row.trouble()
  remark = match row.standing() {
    :given | :confirmed => "Will be exported as {file}, with its answer."
    :stale => "Will be exported as {file}, but without its answer, which was for other values."
    :missing => "Will be exported as {file}. It has no answer."
  }

  ticked = @stood_in_for(row) else return remark
  "{remark} It’s a sample because its copy {ticked.submission.name} is ticked."
}

pub fn Board.has_disputed_answer(self, row: Row) -> Bool {
  @kept_for(row) is some(kept) and answers_disagree(row, kept)
}

// If two copies of a test come with different answers, somebody's solution is wrong.
fn answers_disagree(a: Row, b: Row) -> Bool {
  a.standing().is_fresh
    and b.standing().is_fresh
    and words.words_of(a.submission.answer.text()) != words.words_of(b.submission.answer.text())
}
