// When a restore or applied answers can be undone. Each function gets the test as it is `now` and
// as it was `before` the step, and returns none if undoing would wipe out something that came
// since.
import ./submission { Submission, Version }

// The step left the test with this version and this count of pairs, and it has to have them still.
// A new name, move or tick doesn't stand in the way.
fn rolled_back(now: Submission, before: Submission, left: Version, pairs: Int) -> Submission? {
  if now.version() != left or now.pairs_applied != pairs { return none }
  now.rolled_back_to(before)
}

// `was_stale` is what Restore was told.
pub fn of_restore(now: Submission, before: Submission, was_stale: Bool = false) -> Submission? {
  claim (result is none)
    == (before.restored(was_stale) != now.version() or before.pairs_applied != now.pairs_applied)
  claim if result is not none {
    before.original is some(first)
      and first.input == now.input
      and (first.answer == now.answer or before.answer == now.answer)
  }

  claim if result is some(back) { back == now.rolled_back_to(before) }
  claim if result is some(back) {
    back.is_sample == now.is_sample and back.move() == now.move()
  }

  rolled_back(now, before, try before.restored(was_stale), before.pairs_applied)
}

// `after` is the test as Apply left it.
pub fn of_answers(now: Submission, before: Submission, after: Submission) -> Submission? {
  claim if result is some(back) {
    now.version() == after.version() and back.version() == before.version()
  }

  claim if result is some(back) {
    now.pairs_applied == after.pairs_applied and back.pairs_applied == before.pairs_applied
  }

  claim if result is some(back) {
    back.is_sample == now.is_sample and back.move() == now.move()
  }

  claim if now == after { result is not none }

  // Unlike a restore's, this Undo also lapses if a first edit has been made and then typed back.
  if now.original != after.original { return none }
  rolled_back(now, before, after.version(), after.pairs_applied)
}
