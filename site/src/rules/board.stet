// All the tests once they've been through the pipeline, as the page shows them.
import ./copies { Placement, any_copy_is_sample, is_latest_move }
import ./groups { Group }
import ./naming
import ./problem { Problem, Rules }
import ./report { Checked, Report, all_met }
import ./row { Row, Status }
import ./sorting { Candidate }
import ./submission { Move, Submission }

pub type Board {
  pub readonly problem: Problem,
  pub readonly rules: Rules,
  pub readonly rows: List<Row>,
}
  claim @problem.compile() == :ready(@rules)
  claim every row in @rows { row.report.is_true_of(@rules, row.submission.input) }
  // A test is placed only where it fits, and one that fits anywhere is placed, or its copy is. A
  // copy with a fresh answer is never dropped for one without, nor a confirmed one for one that
  // isn't, or for a later one.
  claim every at, row in @rows {
    match row.fate {
      :placed(group) =>
        row.report.fits(group) and (group == :samples) == any_copy_is_sample(row.report, @rows)
      :left_out => (every subtask: Size { not row.report.fits(:subtask(subtask)) })
        and not (any_copy_is_sample(row.report, @rows) and row.report.fits(:samples))
      :duplicate(kept) => kept < @rows.size
        and @rows[kept].fate is :placed(_)
        and @rows[kept].report.tidied() == row.report.tidied()
        and (any_copy_is_sample(row.report, @rows)
          or any subtask: Size { row.report.fits(:subtask(subtask)) })
        and (@rows[kept].standing().is_fresh or not row.standing().is_fresh)
        and (row.standing() != :confirmed or (@rows[kept].standing() == :confirmed and kept < at))
    }
  }
  // No test is placed twice.
  claim every later, row in @rows {
    every other in @rows[..later] {
      if row.fate is :placed(_) and other.fate is :placed(_) {
        row.report.tidied() != other.report.tidied()
      }
    }
  }
  // Just the tests that are placed have a file, and it's named for their group.
  claim every row in @rows {
    if row.fate is :placed(group) {
      row.file is some(file) and naming.is_name_in(file, @problem.file_prefix(), group)
    } else {
      row.file is none
    }
  }
  // No two tests have the same file.
  claim every later, row in @rows {
    every earlier in 0..later { row.file is none or row.file != @rows[earlier].file }
  }

pub fn Board.new(
  problem: Problem,
  rules: Rules,
  take examined: List<(Submission, Report)>,
) -> Board {
  proved require problem.compile() == :ready(rules)
  proved require every (sent, found) in examined { found.is_true_of(rules, sent.input) }
  claim result.problem == problem
    and result.rules == rules
    and result.rows.size == (old examined).size
  claim every i, row in result.rows { identical((row.submission, row.report), (old examined)[i]) }

  // An input goes where the coach last moved any copy of it, if it fits there, or else in the first
  // subtask that it fits. So it doesn't matter which copy is exported.
  claim every row in result.rows {
    if row.fate is :placed(:subtask(subtask)) {
      every move: Move {
        if is_latest_move(move, row.report.tidied(), old examined) {
          if move.subtask_id is some(id)
              and problem.position_of(id) is some(chosen)
              and row.report.fits(:subtask(chosen)) {
            subtask == chosen
          } else {
            every earlier in 0..subtask { not row.report.fits(:subtask(earlier)) }
          }
        }
      }
    }
  }

  // A ticked test gives way to an unticked copy only for the sake of that one's answer.
  claim every row in result.rows {
    if row.submission.is_sample and row.fate is :duplicate(kept) {
      other = result.rows[kept]
      other.submission.is_sample
        or other.standing() == :confirmed
        or (other.standing().is_fresh and not row.standing().is_fresh)
    }
  }

  placements = copies.placements(examined)
  candidates = examined.map(((sent, found)) => candidate(problem, sent, found, placements))
  fates = sorting.sort(candidates)
  files = naming.name_files(problem.file_prefix(), problem.subtasks.size, candidates, fates)
  var rows = List<Row>()
  for index, (submission, report) in take examined {
    invariant rows.size == index and every i, row in rows {
      identical((row.submission, row.report), (old examined)[i])
        and row.fate == fates[i]
        and row.file == files[i]
    }

    rows.push(Row { submission, report, fate: fates[index], file: files[index] })
  }

  Board { problem, rules, rows }
}

fn candidate(
  problem: Problem,
  submission: Submission,
  report: Report,
  placements: Map<Text, Placement>,
) -> Candidate {
  spec is_sample = placements.get(report.tidied())?.is_sample else false
  claim result.text == report.tidied()
  claim if not result.fits.is_empty() {
    result.standing == submission.standing(report.wording())
      and result.is_sample == submission.is_sample
  }

  claim every group: Group {
    result.fits.has(group) == (report.fits(group) and (group == :samples) == is_sample)
  }

  claim result.fits.is_empty() or is_sample or any subtask: Size { report.fits(:subtask(subtask)) }

  claim if result.fits.first() is some(:subtask(first)) {
    every earlier in 0..first { not report.fits(:subtask(earlier)) }
  }

  checked = report.checked() else return Candidate { text: "", fits: [] }
  shared = placements.get(checked.tidied) else Placement {}
  chosen = if shared.move.subtask_id is some(id) { problem.position_of(id) } else { none }
  Candidate {
    text: checked.tidied,
    fits: open_groups(checked, shared.is_sample),
    moved_to: chosen.map(subtask => Group.subtask(subtask)),
    standing: submission.standing(report.wording()),
    is_sample: submission.is_sample,
  }
}

fn open_groups(checked: Checked, is_sample: Bool) -> List<Group> {
  if not is_sample {
    return checked.fitting_subtasks().map(subtask => Group.subtask(subtask))
  }

  if all_met(checked.general) { [:samples] } else { [] }
}

pub fn Board.row(self, id: Int) -> read Row? { @rows.first_where(row => row.submission.id == id) }

// They're in the order of their files, where z comes before aa.
pub fn Board.rows_in(self, group: Group) -> List<Row> {
  var found = @rows.filter(row => row.fate == :placed(group))
  found.sort_by(row => (row.file?.size else 0, row.file else ""))
  found
}

pub fn Board.count(self, status: Status) -> Int { @rows.count(row => row.status() == status) }

// The copy that's kept in place of a duplicate.
pub fn Board.kept_for(self, row: Row) -> read Row? {
  if row.fate is :duplicate(kept) { @rows[kept] } else { none }
}

// The tests that are left out, with the ones that are quickest to deal with first, and then those
// whose answer is stale.
pub fn Board.needing_attention(self) -> List<Row> {
  found = @rows.filter(row => row.status() != :sorted or row.standing() == :stale)
  found.sorted_by(row => Int(row.status()))
}

pub fn Board.has_disputed_answer(self, row: Row) -> Bool {
  @kept_for(row) is some(kept) and row.disagrees_with(kept)
}
