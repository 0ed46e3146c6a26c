// A student's test, with its expected answer. The pipeline only ever reads one. Its input changes
// when the coach approves a repair or edits it, and only by the methods here.
import json { Json }
import ./words { words_of }

// A stale answer was worked out for other values than the input now has.
pub type Answer = missing | fresh(Text) | stale(Text)

// A change to a test's values that the pipeline suggests. `before` is the input that it's for.
pub data Repair { title: Text, reason: Text, before: Text, after: Text }

pub data Version { input: Text, answer: Answer }

pub type Submission {
  pub readonly key id: Int,
  pub name: Text,
  pub readonly input: Text,
  pub readonly answer: Answer,
  // What was first added, once the input has been changed, and the changes since.
  pub readonly original: Version? = none,
  pub readonly changes: List<Text> = [],
  // The id of the subtask that the coach wants it in, if that isn't just the first that it fits.
  pub pinned_to: Int? = none,
}
  claim every method except [approve, rewrite, restore, replace_input] { @input == old @input }
  // Whatever changes a value leaves no fresh answer behind, including a method that's added later.
  claim every method except [restore] {
    words_of(@input) == words_of(old @input) or @answer is not :fresh(_)
  }
  // What `restore` brings back is an input and an answer that the test really had together.
  claim every method except [restore] {
    @original == old @original
      or (old @original is none and @original == Version { input: old @input, answer: old @answer })
  }

pub Submission is Json

pub fn Submission.new(id: Int, name: Str, input: Str, answer: Str = "") -> Submission {
  Submission { id, name, input, answer: answer_from(answer) }
}

fn answer_from(text: Str) -> Answer {
  if text.is_blank() { :missing } else { :fresh(text) }
}

pub fn Answer.text(self) -> Str {
  match self {
    :missing => ""
    :fresh(text) | :stale(text) => text
  }
}

fn Answer.outdated(self) -> Answer {
  if self is :fresh(text) { :stale(text) } else { self }
}

// Returns false if the input has changed since the repair was suggested, as after a second click.
pub fn Submission.approve(edit self, repair: Repair) -> Bool {
  claim result == (old @input == repair.before)
  claim if result { @input == repair.after } else { identical(self, old self) }
  claim if result and old @answer is :fresh(text) { @answer == :stale(text) }

  if @input != repair.before { return false }
  @replace_input(repair.after, repair.title, changes_values: true)
  true
}

// An edit that only moves blanks leaves the answer as it was.
pub fn Submission.rewrite(edit self, input: Str) {
  claim @input == input
  claim if words_of(input) == words_of(old @input) { @answer == old @answer }

  if input == @input { return }
  @replace_input(input, "Edited by hand", changes_values: words_of(input) != words_of(@input))
}

fn Submission.replace_input(edit self, input: Str, change: Str, changes_values: Bool = true) {
  proved require changes_values or words_of(input) == words_of(@input)

  if @original is none { @original = Version { input: @input, answer: @answer } }
  if changes_values { @answer = @answer.outdated() }
  @input = input
  @changes.push(change)
}

// The coach says that this is the answer to the input `seen`, which may have changed since.
pub fn Submission.give_answer(edit self, text: Str, seen: Str) {
  claim @input == old @input
  claim text.is_blank() or @answer.text() == text
  claim (@answer is :fresh(_)) == (not text.is_blank() and words_of(seen) == words_of(@input))

  @answer = answer_from(text)
  if words_of(seen) != words_of(@input) { @answer = @answer.outdated() }
}

// Brings back the first input, along with the answer that belonged to it.
pub fn Submission.restore(edit self) {
  claim if old @original is some(first) {
    @input == first.input and @answer == first.answer
  } else {
    identical(self, old self)
  }

  first = @original.take() else return
  (@input, @answer, @changes) = (first.input, first.answer, [])
}

// Undoes `restore`, given the test as it was before that. It's none if that would wipe out an input
// or an answer that has been given since.
pub fn unrestored(now: Submission, before: Submission) -> Submission? {
  claim (result is none) == (before.original != Version { input: now.input, answer: now.answer })
  claim if result is some(undone) {
    undone == Submission { ..before, name: now.name, pinned_to: now.pinned_to }
  }

  first = try before.original
  if first.input != now.input or first.answer != now.answer { return none }
  Submission { ..before, name: now.name, pinned_to: now.pinned_to }
}
