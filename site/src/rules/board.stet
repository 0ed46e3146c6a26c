// All the tests once they've been through the pipeline, as the page shows them.
import ./groups { Group }
import ./naming
import ./problem { Problem, Rules }
import ./report { Checked, Report, all_met }
import ./row { Row, Status }
import ./sorting { Candidate }
import ./submission { Move, Submission }

// The coach has ticked this test as a sample, or a copy of it.
pub spec fn is_sampled(report: Report, rows: [Row]) -> Bool {
  any row in rows {
    row.submission.is_sample
      and row.report.finding is :checked(checked)
      and checked.tidied == report.tidied()
  }
}

pub type Board {
  pub readonly problem: Problem,
  pub readonly rules: Rules,
  pub readonly rows: List<Row>,
}
  claim @problem.compile() == :ready(@rules)
  claim every row in @rows { row.report.is_true_of(@rules, row.submission.input) }
  // A test is placed only where it fits, and one that fits anywhere is placed, or its copy is. A
  // copy with a fresh answer is never dropped for one without, nor a confirmed one for one that
  // isn't, or for a later one.
  claim every at, row in @rows {
    match row.fate {
      :placed(group) =>
        row.report.fits(group) and (group == :samples) == is_sampled(row.report, @rows)
      :left_out => (every subtask: Size { not row.report.fits(:subtask(subtask)) })
        and not (is_sampled(row.report, @rows) and row.report.fits(:samples))
      :duplicate(kept) => kept < @rows.size
        and @rows[kept].fate is :placed(_)
        and @rows[kept].report.tidied() == row.report.tidied()
        and (is_sampled(row.report, @rows)
          or any subtask: Size { row.report.fits(:subtask(subtask)) })
        and (@rows[kept].standing().is_fresh or not row.standing().is_fresh)
        and (row.standing() != :confirmed or (@rows[kept].standing() == :confirmed and kept < at))
    }
  }
  // No test is placed twice.
  claim every later, row in @rows {
    every other in @rows[..later] {
      if row.fate is :placed(_) and other.fate is :placed(_) {
        row.report.tidied() != other.report.tidied()
      }
    }
  }
  // Just the tests that are placed have a file, and it's named for their group.
  claim every row in @rows {
    if row.fate is :placed(group) {
      row.file is some(file) and naming.is_name_in(file, @problem.file_prefix(), group)
    } else {
      row.file is none
    }
  }
  // No two tests have the same file.
  claim every later, row in @rows {
    every earlier in 0..later { row.file is none or row.file != @rows[earlier].file }
  }

pub fn Board.new(
  problem: Problem,
  rules: Rules,
  take examined: List<(Submission, Report)>,
) -> Board {
  proved require problem.compile() == :ready(rules)
  proved require every (sent, found) in examined { found.is_true_of(rules, sent.input) }
  claim result.problem == problem
    and result.rules == rules
    and result.rows.size == (old examined).size
  claim every i, row in result.rows { identical((row.submission, row.report), (old examined)[i]) }

  // An input goes where the coach last moved any copy of it, if it fits there, or else in the first
  // subtask that it fits. So it doesn't matter which copy is exported.
  claim every row in result.rows {
    if row.fate is :placed(:subtask(subtask)) {
      every move: Move {
        if is_latest_move(move, row.report.tidied(), old examined) {
          if move.subtask_id is some(id)
              and problem.position_of(id) is some(chosen)
              and row.report.fits(:subtask(chosen)) {
            subtask == chosen
          } else {
            every earlier in 0..subtask { not row.report.fits(:subtask(earlier)) }
          }
        }
      }
    }
  }

  // A ticked test gives way to an unticked copy only for the sake of that one's answer.
  claim every row in result.rows {
    if row.submission.is_sample and row.fate is :duplicate(kept) {
      other = result.rows[kept]
      other.submission.is_sample
        or other.standing() == :confirmed
        or (other.standing().is_fresh and not row.standing().is_fresh)
    }
  }

  (sampled, moves) = (sampled_texts(examined), latest_moves(examined))
  candidates = examined.map(((sent, found)) => candidate(problem, sent, found, sampled, moves))
  fates = sorting.sort(candidates)
  files = naming.name_files(problem.file_prefix(), problem.subtasks.size, candidates, fates)
  var rows = List<Row>()
  for index, (submission, report) in take examined {
    invariant rows.size == index and every i, row in rows {
      identical((row.submission, row.report), (old examined)[i])
        and row.fate == fates[i]
        and row.file == files[i]
    }

    rows.push(Row { submission, report, fate: fates[index], file: files[index] })
  }

  Board { problem, rules, rows }
}

// A sample's input is in the statement, so no copy of it may earn points either.
fn sampled_texts(examined: [(Submission, Report)]) -> Set<Text> {
  claim every text: Text {
    result.has(text) == any (sent, found) in examined {
      sent.is_sample and found.finding is :checked(checked) and checked.tidied == text
    }
  }

  var texts = Set<Text>()
  for (sent, found) in examined {
    if sent.is_sample and found.checked() is some(checked) { _ = texts.add(checked.tidied) }
  }

  texts
}

// Some test that's tidied to this text has the move, and none has a later one.
spec fn is_latest_move(move: Move, text: Str, examined: [(Submission, Report)]) -> Bool {
  (any (sent, found) in examined {
    found.finding is :checked(checked) and checked.tidied == text and sent.move() == move
  })
    and every (sent, found) in examined {
      if found.finding is :checked(checked) and checked.tidied == text {
        not sent.move().is_after(move)
      }
    }
}

// An input that has never been moved is left out.
fn latest_moves(examined: [(Submission, Report)]) -> Map<Text, Move> {
  claim every text, move in result { is_latest_move(move, text, examined) }
  claim every (sent, found) in examined {
    if found.finding is :checked(checked) { result.has(checked.tidied) or sent.move() == Move {} }
  }

  var moves = Map<Text, Move>()
  for (sent, found) in examined {
    checked = found.checked() else continue
    if sent.move().is_after(moves.get(checked.tidied) else Move {}) {
      moves[checked.tidied] = sent.move()
    }
  }

  moves
}

fn candidate(
  problem: Problem,
  submission: Submission,
  report: Report,
  sampled: Set<Text>,
  moves: Map<Text, Move>,
) -> Candidate {
  claim result.text == report.tidied()
  claim if not result.fits.is_empty() {
    result.standing == submission.standing(report.wording())
      and result.is_sample == submission.is_sample
  }

  claim every group: Group {
    result.fits.has(group)
      == (report.fits(group) and (group == :samples) == sampled.has(report.tidied()))
  }

  claim result.fits.is_empty()
    or sampled.has(report.tidied())
    or any subtask: Size { report.fits(:subtask(subtask)) }

  claim if result.fits.first() is some(:subtask(first)) {
    every earlier in 0..first { not report.fits(:subtask(earlier)) }
  }

  checked = report.checked() else return Candidate { text: "", fits: [] }
  chosen = if moves.get(checked.tidied)?.subtask_id is some(id) {
    problem.position_of(id)
  } else {
    none
  }

  Candidate {
    text: checked.tidied,
    fits: open_groups(checked, sampled.has(checked.tidied)),
    moved_to: chosen.map(subtask => Group.subtask(subtask)),
    standing: submission.standing(report.wording()),
    is_sample: submission.is_sample,
  }
}

fn open_groups(checked: Checked, is_sample: Bool) -> List<Group> {
  if not is_sample {
    return checked.fitting_subtasks().map(subtask => Group.subtask(subtask))
  }

  if all_met(checked.general) { [:samples] } else { [] }
}

pub fn Board.row(self, id: Int) -> read Row? { @rows.first_where(row => row.submission.id == id) }

// They're in the order of their files, where z comes before aa.
pub fn Board.rows_in(self, group: Group) -> List<Row> {
  var found = @rows.filter(row => row.fate == :placed(group))
  found.sort_by(row => (row.file?.size else 0, row.file else ""))
  found
}

pub fn Board.count(self, status: Status) -> Int { @rows.count(row => row.status() == status) }

// The copy that's kept in place of a duplicate.
pub fn Board.kept_for(self, row: Row) -> read Row? {
  if row.fate is :duplicate(kept) { @rows[kept] } else { none }
}

// The tests that are left out, with the ones that are quickest to deal with first, and then those
// whose answer is stale.
pub fn Board.needing_attention(self) -> List<Row> {
  found = @rows.filter(row => row.status() != :sorted or row.standing() == :stale)
  found.sorted_by(row => Int(row.status()))
}

pub fn Board.has_disputed_answer(self, row: Row) -> Bool {
  @kept_for(row) is some(kept) and row.disagrees_with(kept)
}
