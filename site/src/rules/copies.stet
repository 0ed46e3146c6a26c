// What the copies of an input share. Tests are copies if they're tidied to the same text.
//
// A move and a sample's tick are saved with one test, but hold for its input. So the board sorts
// each input by what all its copies say together, and a test that stops being a copy hands over
// what it had to one that stays.
import ./report { Checked, Report }
import ./row { Row }
import ./sorting { rank_of }
import ./submission { Move, Submission }
import ./words { words_of }

// Where the coach has said that an input is to go.
pub data Placement { move: Move = Move {}, is_sample: Bool = false }

fn placement_of(sent: Submission) -> Placement {
  Placement { move: sent.move(), is_sample: sent.is_sample }
}

// The latest move decides. One tick is enough, as a sample's input is in the statement, and so no
// copy of it may earn points.
fn Placement.merged_with(self, other: Placement) -> Placement {
  Placement {
    move: if other.move.is_after(@move) { other.move } else { @move },
    is_sample: @is_sample or other.is_sample,
  }
}

// This test is a sample, or some copy of it is.
pub spec fn any_copy_is_sample(report: Report, rows: [Row]) -> Bool {
  any row in rows {
    row.submission.is_sample
      and row.report.finding is :checked(checked)
      and checked.tidied == report.tidied()
  }
}

// Some test that's tidied to this text has the move, and none has a later one.
pub spec fn is_latest_move(move: Move, text: Str, examined: [(Submission, Report)]) -> Bool {
  (any (sent, found) in examined {
    found.finding is :checked(checked) and checked.tidied == text and sent.move() == move
  })
    and every (sent, found) in examined {
      if found.finding is :checked(checked) and checked.tidied == text {
        not sent.move().is_after(move)
      }
    }
}

// Each input's placement, by its tidied text. One that has no move and no tick is left out.
pub fn placements(examined: [(Submission, Report)]) -> Map<Text, Placement> {
  claim every text: Text {
    (result.get(text)?.is_sample else false) == any (sent, found) in examined {
      sent.is_sample and found.finding is :checked(checked) and checked.tidied == text
    }
  }

  claim every text, placement in result { is_latest_move(placement.move, text, examined) }
  claim every (sent, found) in examined {
    if found.finding is :checked(checked) { result.has(checked.tidied) or sent.move() == Move {} }
  }

  var by_text = Map<Text, Placement>()
  for (sent, found) in examined {
    checked = found.checked() else continue
    own = placement_of(sent)
    if own == Placement {} { continue }
    by_text[checked.tidied] = (by_text.get(checked.tidied) else Placement {}).merged_with(own)
  }

  by_text
}

// The heir is the copy that takes over, and these are its placements before and after that.
pub data Handover { heir_id: Int, before: Placement, after: Placement }

// What a copy among `tests` takes over from `going`. The board's rows say which tests are copies.
pub fn handover(rows: [Row], going: Submission, tests: [Submission]) -> Handover? {
  if placement_of(going) == Placement {} { return none }
  heir = try heir_of(rows, going, tests)
  before = placement_of(heir)
  Handover { heir_id: heir.id, before, after: before.merged_with(placement_of(going)) }
}

// A tick counts toward which copy is exported, so a new one goes to the copy that is anyway.
fn heir_of(rows: [Row], going: Submission, tests: [Submission]) -> Submission? {
  own = try checked_in(rows, going)
  var best: (Submission, (Bool, Int))? = none
  for sent in tests {
    other = checked_in(rows, sent) else continue
    if sent.id == going.id or other.tidied != own.tidied { continue }
    merit = (sent.is_sample, Int(rank_of(sent.standing(other.wording), sent.is_sample)))
    if best is some((_, highest)) and merit <= highest { continue }
    best = (copy sent, merit)
  }

  (heir, _) = try best
  heir
}

// The board may be behind, and knows nothing of words that have been typed since.
fn checked_in(rows: [Row], sent: Submission) -> read Checked? {
  row = try rows.first_where(it => it.submission.id == sent.id)
  seen = row.submission.input
  if seen == sent.input or words_of(seen) == words_of(sent.input) {
    row.report.checked()
  } else {
    none
  }
}

// A test that's removed hands over its move and its tick.
pub fn Handover.on_removal(self, edit heir: Submission) {
  claim heir.version() == (old heir).version() and heir.move() == @after.move
  claim heir.is_sample == (old heir.is_sample or @after.is_sample)

  heir.set_move(@after.move)
  if @after.is_sample { heir.set_sample(true) }
}

// The removed test has come back. A move that the coach has made in the meantime stays.
pub fn Handover.take_back(self, edit heir: Submission) {
  if heir.move() == @after.move { heir.set_move(@before.move) }
  if @after.is_sample and not @before.is_sample { heir.set_sample(false) }
}

// A test whose input changes takes its tick along, and its former copies stay in their subtask.
pub fn Handover.on_new_input(self, edit heir: Submission) {
  claim heir.version() == (old heir).version() and heir.move() == @after.move
  claim heir.is_sample == old heir.is_sample

  heir.set_move(@after.move)
}
