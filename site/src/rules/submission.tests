import ./undo

const recount = Repair { title: "Recount", reason: "", before: "3\n5 6", after: "2\n5 6\n" }

fn miscounted() -> Submission { Submission(1, "ola", "3\n5 6", answer: "11") }

test "an approved repair changes the input, and makes the answer stale" {
  var sent = miscounted()
  expect sent.approve(recount)
  expect sent.input == "2\n5 6\n" and sent.answer == :stale("11") and sent.changes == ["Recount"]
}

test "a repair for an older input is refused" {
  var sent = miscounted()
  sent.rewrite("3\n5 6 7")
  expect not sent.approve(recount)
  expect sent.input == "3\n5 6 7"
}

test "an edit makes the answer stale only if it changes a value" {
  var sent = miscounted()
  sent.rewrite("3 5  6\n")
  expect sent.answer == :fresh("11")
  sent.rewrite("3 56\n")
  expect sent.answer == :stale("11")
}

test "restoring brings back the first answer, and not one for a later input" {
  var sent = miscounted()
  _ = sent.approve(recount)
  sent.give_answer("12", recount.after)
  sent.rewrite("1 5")
  sent.restore()
  expect sent == miscounted()
}

test "a stale answer is still stale after being saved" {
  var sent = miscounted()
  _ = sent.approve(recount)
  expect json.decode<Submission>(json.encode(sent)) == sent
}

expect Submission(1, "ola", "1", answer: " \n").answer == :missing

const without_zeros = Wording.respelled("1 7")

fn solved() -> Submission {
  var sent = Submission(1, "ola", "1\n007")
  sent.take_answer("7\n", without_zeros)
  sent
}

// Under a layout that drops the zeros, and under one that keeps them.
fn standings(sent: Submission) -> (Standing, Standing) {
  (sent.standing(without_zeros), sent.standing(Wording.as_typed))
}

test "the solution's answer is stale beside other words, and one that only agreed is unconfirmed" {
  expect standings(solved()) == (:confirmed, :stale) and solved().standing(none) == :confirmed
  var sent = Submission(1, "ola", "1\n007", answer: "7")
  expect standings(sent) == (:given, :given) and sent.standing(none) == :given
  sent.confirm(without_zeros)
  expect standings(sent) == (:confirmed, :given)
  sent.confirm(:as_typed)
  expect standings(sent) == (:confirmed, :confirmed)
}

test "other blanks change nothing about the solution's answer, but other words make it the coach's" {
  var sent = solved()
  sent.rewrite("1  007\n")
  sent.give_answer(" 7", sent.input)
  expect standings(sent) == (:confirmed, :stale)
  sent.give_answer("07", sent.input)
  expect standings(sent) == (:given, :given)
}

test "the solution's answer is still only for the words that it read, once it's disputed" {
  var sent = solved()
  sent.dispute()
  expect standings(sent) == (:given, :stale)
}

test "vouching makes an answer fresh, and doesn't confirm it" {
  var sent = solved()
  sent.give_answer("7\n", sent.input, was_stale: true)
  expect standings(sent) == (:confirmed, :given)
  sent.rewrite("1\n008")
  sent.rewrite("1\n007")
  expect standings(sent) == (:stale, :stale)
  sent.give_answer("7\n", sent.input, was_stale: true)
  expect standings(sent) == (:given, :given)
}

test "restoring brings back what the solution said of the first answer, and not of a later one" {
  var sent = solved(), other = miscounted()
  sent.rewrite("1 8")
  sent.take_answer("8", :as_typed)
  sent.restore()
  expect sent == solved()
  _ = other.approve(recount)
  other.take_answer("11", :as_typed)
  other.restore()
  expect other == miscounted()
}

test "restoring only blanks keeps a later confirmation" {
  var sent = miscounted()
  sent.rewrite("3  5 6")
  sent.confirm(:as_typed)
  sent.restore()
  expect sent.standing(Wording.as_typed) == :confirmed
}

test "restoring doesn't confirm an answer that the solution has disputed since" {
  var sent = solved()
  sent.rewrite("1  007")
  sent.dispute()
  if each(false, true) {
    sent.take_answer("8", without_zeros)
    sent.rewrite("1 8")
  }

  sent.restore()
  expect sent.answer == :fresh("7\n") and standings(sent) == (:given, :stale)
}

test "undoing a restore doesn't wipe out what the solution has said since" {
  var before = solved()
  before.rewrite("1  007")
  var now = copy before
  now.restore()
  expect undo.of_restore(now, before) == before
  now.dispute()
  expect undo.of_restore(now, before) is none
}

test "a confirmation is saved, and an answer that was saved before there were any has none" {
  expect json.decode<Submission>(json.encode(solved())) == solved()
  first = `{"input":"1 5","answer":{"fresh":"5"}}`
  saved = `{"id":1,"name":"ola","input":"1 6","answer":{"fresh":"6"},"original":` + first + "}"
  var sent = json.decode<Submission>(saved)
  expect sent.answer == :fresh("6") and standings(sent) == (:given, :given)
  sent.restore()
  expect sent.answer == :fresh("5") and standings(sent) == (:given, :given)
}

test "a sample stays one through a repair, an edit, a restore and being saved" {
  var sent = miscounted()
  sent.set_sample(true)
  _ = sent.approve(recount)
  sent.rewrite("1 5")
  sent.give_answer("5", sent.input)
  sent.restore()
  expect json.decode<Submission>(json.encode(sent)).is_sample
  expect sent.version() == miscounted().version()
}

test "undoing a restore leaves the tick as it is now" (was_sample: Bool, is_sample: Bool) {
  var before = miscounted()
  before.set_sample(was_sample)
  before.rewrite("1 5")
  var now = copy before
  now.restore()
  now.set_sample(is_sample)
  undone = undo.of_restore(now, before) else panic("it wasn't undone")
  expect undone.input == "1 5" and undone.is_sample == is_sample
}

expect not json.decode<Submission>(`{"id":1,"name":"a","input":"","answer":"missing"}`).is_sample

test "a move is saved under the names that earlier versions read and write" {
  saved = `{"id":1,"name":"a","input":"","answer":"missing","pinned_to":2,"moved_at":7}`
  sent = json.decode<Submission>(saved)
  expect sent.move() == Move { at: 7, subtask_id: 2 }
  written = json.parse(json.encode(sent))
  expect written.at("pinned_to").int() == 2 and written.at("moved_at").int() == 7
}
