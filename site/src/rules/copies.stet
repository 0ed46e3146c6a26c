// A move and a tick are saved with one test, but hold for its input. So when that test goes, they
// pass to a copy that stays.
import ./board { Board }
import ./report { Checked }
import ./sorting { rank_of }
import ./submission { Move, Submission }
import ./words { words_of }

// `earlier` is the move that the heir had, and `move` is the one that it's to have.
pub data Handover { heir_id: Int, earlier: Move, move: Move, gives_tick: Bool }

// What a copy among `tests` takes over from `going`. The board says which tests are copies.
pub fn handover(board: Board, going: Submission, tests: [Submission]) -> Handover? {
  if going.move() == Move {} and not going.is_sample { return none }
  own = try checked_on(board, going)

  // A tick counts toward which copy is exported, so a new one goes to the copy that is anyway.
  var best: (Submission, (Bool, Int))? = none
  for sent in tests {
    other = checked_on(board, sent) else continue
    if sent.id == going.id or other.tidied != own.tidied { continue }
    merit = (sent.is_sample, Int(rank_of(sent.standing(other.wording), sent.is_sample)))
    if best is some((_, highest)) and merit <= highest { continue }
    best = (copy sent, merit)
  }

  (heir, _) = try best
  Handover {
    heir_id: heir.id,
    earlier: heir.move(),
    move: if going.move().is_after(heir.move()) { going.move() } else { heir.move() },
    gives_tick: going.is_sample and not heir.is_sample,
  }
}

// The board may be behind, and knows nothing of words that have been typed since.
fn checked_on(board: Board, sent: Submission) -> read Checked? {
  row = try board.row(sent.id)
  seen = row.submission.input
  if seen == sent.input or words_of(seen) == words_of(sent.input) {
    row.report.checked()
  } else {
    none
  }
}

pub fn Handover.apply(self, edit heir: Submission) {
  claim heir.version() == (old heir).version() and heir.move() == @move
  claim heir.is_sample == (old heir.is_sample or @gives_tick)

  heir.set_move(@move)
  if @gives_tick { heir.set_sample(true) }
}

// The test has come back. A move that the coach has made in the meantime stays.
pub fn Handover.take_back(self, edit heir: Submission) {
  if heir.move() == @move { heir.set_move(@earlier) }
  if @gives_tick { heir.set_sample(false) }
}

// Earlier versions didn't date their moves, and went by the exported copy's. So this gives those
// tests in the order in which their moves are to count as made, with the copy that's kept last.
pub fn with_undated_moves(tests: [Submission]) -> List<Submission> {
  undated = tests.filter(sent => sent.move().subtask_id is not none and sent.move().at == 0)
  undated.sorted_by(sent => (Int(rank_of(sent.standing(none), sent.is_sample)), -sent.id))
}
