// A student's test, with its expected answer. The pipeline only ever reads one. Its input changes
// when the coach approves a repair or edits it, and only by the methods here.
import format { Flat }
import json { Json }
import ./wording { Wording }
import ./words { words_of }

// A stale answer was worked out for other values than the input now has.
pub type Answer = missing | fresh(Text) | stale(Text)

// A change to a test's values that the pipeline suggests. `before` is the input that it's for.
pub data Repair { title: Text, reason: Text, before: Text, after: Text }

// What the model solution has said of a fresh answer.
pub data Backing {
  // The words that it read, if the answer is its own. This outlasts the confirmation.
  worked_out_for: Wording? = none,
  // Each wording of the input to which it gave this answer.
  confirmed_for: List<Wording> = [],
}

// What an answer counts as under the layout of the day. Just the fresh ones are exported.
pub table Standing | label: Str  | is_fresh: Bool {
  missing          | "Missing"   | false
  stale            | "Stale"     | false
  given            | "Given"     | true
  confirmed        | "Confirmed" | true
}

pub data Version { input: Text, answer: Answer, backing: Backing = Backing {} }

// The subtask that the coach chose for an input, and when. It has no subtask if that was just the
// first that the input fits.
pub data Move { at: Size = 0, subtask_id: Int? = none }

// It's saved among its test's own fields, under the names that they have always had.
pub Move is Json {
  at as "moved_at"
  subtask_id as "pinned_to"
}

// Even moves of the same time have an order, so which is the latest doesn't depend on who holds it.
pub fn Move.is_after(self, other: Move) -> Bool {
  if @at != other.at { return @at > other.at }
  @subtask_id is some(id)
    and (if other.subtask_id is some(other_id) { id > other_id } else { true })
}

pub type Submission {
  pub readonly key id: Int,
  pub name: Text,
  pub readonly input: Text,
  pub readonly answer: Answer,
  pub readonly backing: Backing = Backing {},
  // What was first added, once the input has been changed, and the changes since.
  pub readonly original: Version? = none,
  pub readonly changes: List<Text> = [],
  // A pair may leave the answer looking as it did, so this is how an Undo knows that one has come.
  pub readonly pairs_applied: Int = 0,
  // Of a test's copies, the one with the latest move decides for them all.
  last_move: Flat<Move> = Flat(Move {}),
  // Whether the coach has ticked it as one of the statement's samples.
  pub readonly is_sample: Bool = false,
}
  claim every method except [set_move] { @last_move == old @last_move }
  claim every method except [set_sample] { @is_sample == old @is_sample }
  claim every method except [approve, rewrite, restore, replace_input] { @input == old @input }
  // Whatever changes a value leaves no fresh answer behind, including a method that's added later.
  claim every method except [restore] {
    words_of(@input) == words_of(old @input) or @answer is not :fresh(_)
  }
  // Nor does the solution's word pass to other values, or to another answer.
  claim every method except [restore, take_answer] {
    @backing == Backing {}
      or (words_of(@input) == words_of(old @input)
        and words_of(@answer.text()) == words_of((old @answer).text()))
  }
  // And while the answer is the solution's own, only the coach can untie it from those values.
  claim every method except [restore, take_answer, give_answer] {
    @answer is not :fresh(_) or @backing.worked_out_for == old @backing.worked_out_for
  }
  // What `restore` brings back is an input and an answer that the test really had together.
  claim every method except [restore] {
    @original == old @original
      or (old @original is none
        and @original == Version { input: old @input, answer: old @answer, backing: old @backing })
      or (old @original is some(first) and @original is some(now) and now.is_at_most(first))
  }
  claim every method except [note_pair] { @pairs_applied == old @pairs_applied }

pub Submission is Json

pub fn Submission.new(id: Int, name: Str, input: Str, answer: Str = "") -> Submission {
  Submission { id, name, input, answer: answer_from(answer) }
}

fn answer_from(text: Str) -> Answer {
  if text.is_blank() { :missing } else { :fresh(text) }
}

pub fn Answer.text(self) -> Str {
  match self {
    :missing => ""
    :fresh(text) | :stale(text) => text
  }
}

fn Answer.outdated(self) -> Answer {
  if self is :fresh(text) { :stale(text) } else { self }
}

fn Version.unconfirmed(self) -> Version {
  Version { ..self, backing: Backing { worked_out_for: @backing.worked_out_for } }
}

// It's the other version, though it may have lost confirmations.
spec fn Version.is_at_most(self, other: Version) -> Bool {
  @unconfirmed() == other.unconfirmed()
    and every wording in @backing.confirmed_for { other.backing.confirmed_for.has(wording) }
}

// The answer is confirmed for the words `input`, which are single-spaced, and isn't `output`.
pub spec fn Version.contradicts(self, input: Str, output: Str) -> Bool {
  words_of(@answer.text()) != words_of(output)
    and any wording in @backing.confirmed_for { wording.of(@input) == input }
}

pub fn Submission.version(self) -> Version {
  Version { input: @input, answer: @answer, backing: @backing }
}

// `exported` is none if the layout can't read the test, and then it has no other words either.
pub fn Submission.standing(self, exported: read Wording?) -> Standing {
  claim if result.is_fresh { @answer is :fresh(_) }
  claim if exported is some(it) and @answer is :fresh(_) {
    result.is_fresh == (@backing.worked_out_for is none or @backing.worked_out_for == it)
      and (result == :confirmed) == (result.is_fresh and @backing.confirmed_for.has(it))
  }

  if @answer is not :fresh(_) {
    return if @answer == :missing { :missing } else { :stale }
  }

  wording = exported else return if @backing.confirmed_for.is_empty() { :given } else { :confirmed }

  if @backing.worked_out_for is some(solved) and solved != wording { return :stale }
  if @backing.confirmed_for.has(wording) { :confirmed } else { :given }
}

pub fn Submission.move(self) -> Move { @last_move.value }

pub fn Submission.set_move(edit self, move: Move) { @last_move = Flat(move) }

// The move stays, so a test that's unticked goes back to the subtask that it was moved to.
pub fn Submission.set_sample(edit self, is_sample: Bool) {
  claim identical(self, Submission { ..old self, is_sample })

  @is_sample = is_sample
}

// Returns false if the input has changed since the repair was suggested, as after a second click.
pub fn Submission.approve(edit self, repair: Repair) -> Bool {
  claim result == (old @input == repair.before)
  claim if result { @input == repair.after } else { identical(self, old self) }
  claim if result and old @answer is :fresh(text) { @answer == :stale(text) }

  if @input != repair.before { return false }
  @replace_input(repair.after, repair.title, changes_values: true)
  true
}

// An edit that only moves blanks leaves the answer as it was.
pub fn Submission.rewrite(edit self, input: Str) {
  claim @input == input
  claim if words_of(input) == words_of(old @input) {
    @answer == old @answer and @backing == old @backing
  }

  if input == @input { return }
  @replace_input(input, "Edited by hand", changes_values: words_of(input) != words_of(@input))
}

fn Submission.replace_input(edit self, input: Str, change: Str, changes_values: Bool = true) {
  proved require changes_values or words_of(input) == words_of(@input)

  if @original is none { @original = @version() }
  if changes_values { (@answer, @backing) = (@answer.outdated(), Backing {}) }
  @input = input
  @changes.push(change)
}

// The coach says that this is the answer to the input `seen`, which may have changed since.
// Giving one that was shown as stale vouches for it, whatever words the solution read.
pub fn Submission.give_answer(edit self, text: Str, seen: Str, was_stale: Bool = false) {
  claim @input == old @input
  claim text.is_blank() or @answer.text() == text
  claim (@answer is :fresh(_)) == (not text.is_blank() and words_of(seen) == words_of(@input))

  // The coach's word confirms nothing, and takes nothing from an answer whose words are the same.
  claim if @answer is :fresh(_) and words_of(text) == words_of((old @answer).text()) {
    @backing.confirmed_for == old @backing.confirmed_for
      and @backing.worked_out_for == if was_stale { none } else { old @backing.worked_out_for }
  } else {
    @backing == Backing {}
  }

  before = replace(edit @answer, answer_from(text))
  if words_of(seen) != words_of(@input) { @answer = @answer.outdated() }
  if @answer is not :fresh(_) or words_of(text) != words_of(before.text()) { @backing = Backing {} }
  if was_stale { @backing.worked_out_for = none }
}

// A pair can unconfirm the original in two ways, since it's compared with two answers, and may
// differ from either alone. `note_pair` compares it with the original's, and `dispute` is for when
// it disagrees with the present one.
//
// This is called for every pair, even if the present answer agrees, or is stale or missing. An
// original with another answer loses its confirmation, but only for the words that the solution
// read.
pub fn Submission.note_pair(edit self, output: Str, wording: Wording) {
  @pairs_applied += 1
  if edit @original is some(first)
      and not first.backing.confirmed_for.is_empty()
      and words_of(first.answer.text()) != words_of(output) {
    solved = wording.of(@input)
    first.backing.confirmed_for.retain(it => it.of(first.input) != solved)
  }
}

// The solution's output disagreed with the present answer. The original may have the very same
// answer, so both lose every confirmation, whatever words those were for.
pub fn Submission.dispute(edit self) {
  @backing.confirmed_for.clear()
  if @original is some(first) { @original = first.unconfirmed() }
}

// The solution gave this output when it read the input in this wording.
pub fn Submission.take_answer(edit self, output: Str, wording: Wording) {
  @answer = :fresh(output)
  @backing = Backing { worked_out_for: wording, confirmed_for: [copy wording] }
}

// The solution's output agreed with the answer.
pub fn Submission.confirm(edit self, wording: Wording) {
  if not @backing.confirmed_for.has(wording) { @backing.confirmed_for.push(wording) }
}

// Brings back the first input, along with the answer that belonged to it, unless no word changes
// and the answer is fresh. `was_stale` says if it was shown as stale, as a layout can make it.
pub fn Submission.restore(edit self, was_stale: Bool = false) {
  claim if old @original is some(first) {
    @input == first.input
      and if words_of(@input) == words_of(old @input)
          and old @answer is :fresh(_)
          and not was_stale {
            @answer == old @answer and @backing == old @backing
          } else {
            @version() == first
          }
  } else {
    identical(self, old self)
  }

  first = @restored(was_stale) else return
  (@input, @answer, @backing) = (first.input, first.answer, first.backing)
  (@original, @changes) = (none, [])
}

// What `restore` would leave. It's none if there's nothing to restore.
pub fn Submission.restored(self, was_stale: Bool) -> Version? {
  first = try @original
  if @answer is :fresh(_) and not was_stale and words_of(first.input) == words_of(@input) {
    return Version { ..@version(), input: first.input }
  }

  first
}

// What an Undo leaves: the test as it was `before`, with the name, the move and the tick that it
// has now. A new field that's to outlast an Undo has to be listed here.
pub fn Submission.rolled_back_to(self, before: Submission) -> Submission {
  claim result.name == @name and result.move() == @move() and result.is_sample == @is_sample
  claim result.id == before.id
    and result.version() == before.version()
    and result.original == before.original
    and result.changes == before.changes
    and result.pairs_applied == before.pairs_applied

  Submission { ..before, name: @name, last_move: @last_move, is_sample: @is_sample }
}
