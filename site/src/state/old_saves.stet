// All that's needed only to open what earlier versions saved. A field that they lacked has a
// default, and so needs nothing here.
import storage
import ../rules/problem { Problem }
import ../rules/sorting { rank_of }
import ../rules/submission { Move, Submission }

live problem_slot = storage.slot("problem", Problem {})

// The task used to be kept in a slot, and this stands in for it until it's first changed.
internal live problem = @problem_slot.found

// Returns just the tests that have to be saved again, brought up to date.
internal fn upgraded(tests: [Submission]) -> List<Submission> {
  var behind = tests.filter(sent => has_undated_move(sent) or has_unnoted_pairs(sent))

  // Undated moves went by the exported copy's, so the copy that's kept comes last, and gets the
  // latest date.
  behind.sort_by(sent => (Int(rank_of(sent.standing(none), sent.is_sample)), -sent.id))
  var date: Size = 0
  for edit sent in behind {
    if has_undated_move(sent) {
      date += 1
      sent.set_move(Move { ..sent.move(), at: date })
    }

    if has_unnoted_pairs(sent) {
      answer: Text = sent.answer.text()
      for wording in copy sent.backing.confirmed_for { sent.note_pair(answer, wording) }
    }
  }

  behind
}

fn has_undated_move(sent: Submission) -> Bool {
  sent.move().subtask_id is not none and sent.move().at == 0
}

// Pairs weren't always noted, so the original may still be confirmed against a later one.
fn has_unnoted_pairs(sent: Submission) -> Bool {
  sent.pairs_applied == 0 and not sent.backing.confirmed_for.is_empty()
}
