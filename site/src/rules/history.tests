// Drawn histories of one test, held to a log of the pairs that were applied to it.
import ./board
import ./helpers { Typed, board_of }
import ./intake { Dropped }
import ./matching { Plan }
import ./problem { Problem }
import ./row { Row }
import ./submission { Standing, Submission }
import ./undo
import ./words { words_of }

type Said = yes | no

// Each tab has its own offers of Undo, so they may be taken in any order.
type Step =
  | retype(Typed)
  | answer(Said)
  | switch_layout
  | solve(Said, replaces: Bool)
  | undo_solving(is_latest: Bool)
  | restore
  | undo_restoring(is_latest: Bool)

data Applied { input: Text, output: Said, before: Submission, after: Submission }

data History {
  sent: Submission,
  keeps_zeros: Bool = false,
  // These have the pairs and the restores that haven't been undone.
  applied: List<Applied> = [],
  restored: List<(Submission, Bool)> = [],
}

fn History.board(self) -> board.Board {
  var task = Problem { layout: if @keeps_zeros { "n\nword(a)" } else { "n\na" } }
  task.add_subtask()
  board_of(task, [copy @sent])
}

fn History.row(self) -> Row { @board().rows[0] }

fn History.exported(self) -> Text {
  @row().report.checked()?.tidied else panic("it's unreadable")
}

fn History.take_step(edit self, step: Step) {
  (before, was_stale) = (copy @sent, @row().standing() == :stale)
  match step {
    :retype(typed) => @sent.rewrite(typed.input)
    :answer(said) => @sent.give_answer(said.name, before.input, was_stale: was_stale)
    :switch_layout => @keeps_zeros = not @keeps_zeros
    :solve(output, replaces) => {
      input = @exported()
      files = [
        Dropped { name: "a.in", contents: input },
        Dropped { name: "a.out", contents: output.name },
      ]

      @sent = Plan(@board(), files, []).matches[0].applied_to(before, replaces)
        else panic("it wasn't applied")
      @applied.push(Applied { input, output, before, after: copy @sent })
    }
    :undo_solving(is_latest) => {
      at = if is_latest { @applied.size - 1 } else { @applied.size - 2 }
      pair = copy @applied.get(at) else return
      @sent = undo.of_answers(before, pair.before, pair.after) else return
      _ = @applied.remove(at)
    }
    :restore => if before.original is some(first) {
      is_kept = @row().standing().is_fresh and words_of(first.input) == words_of(before.input)
      @sent.restore(was_stale: was_stale)
      expect @sent.input == first.input
      expect @sent.answer == if is_kept { before.answer } else { first.answer }
      if is_kept { expect @sent.backing == before.backing }
      @restored.push((before, was_stale))
    }
    :undo_restoring(is_latest) => {
      at = if is_latest { @restored.size - 1 } else { @restored.size - 2 }
      (earlier, earlier_was_stale) = copy @restored.get(at) else return
      @sent = undo.of_restore(before, earlier, was_stale: earlier_was_stale) else return
      _ = @restored.remove(at)
    }
  }

  if @row().standing() == :confirmed {
    input = @exported()
    expect @applied.last_where(pair => pair.input == input)?.output.name == @sent.answer.text()
  }
}

fn play(first: Typed, steps: [Step]) {
  var history = History { sent: Submission(0, "ola", first.input, answer: "yes") }
  for step in steps { history.take_step(step) }
}

test "a confirmed answer is the latest pair's for its words, and restoring blanks keeps a fresh one" (
  first: Typed,
  steps: [Step; 60],
) {
  play(first, steps)
}

test "undoing a restore doesn't confirm an answer against a pair that was applied in between" {
  play(:plain, [
    :retype(:padded), :answer(:no), :solve(:no, false), :restore,
    :solve(:yes, false), :undo_restoring(true),
  ])

  play(:plain, [
    :retype(:other), :solve(:no, false), :restore,
    :retype(:other), :solve(:yes, false), :restore, :undo_restoring(false),
  ])
}

test "nor does undoing answers, when another tab has applied a later pair" {
  play(:plain, [:solve(:yes, false), :solve(:no, false), :solve(:no, false), :undo_solving(false)])
}

fn standing_after(steps: [Step]) -> Standing {
  var history = History { sent: Submission(0, "ola", Typed.plain.input, answer: "yes") }
  for step in steps { history.take_step(step) }
  history.row().standing()
}

test "a pair unconfirms the original by contradicting it, or by disagreeing with a later answer" {
  (confirm, edit_away) = (Step.solve(:yes, false), Step.retype(:other))
  say_no = Step.solve(:no, false)

  // The answer is stale when these pairs come, so nothing is disputed.
  expect standing_after([confirm, edit_away, say_no, :restore]) == :confirmed
  expect standing_after([confirm, edit_away, :retype(:plain), say_no, edit_away, :restore])
    == :given

  // This pair is for other words than the original's.
  expect standing_after([confirm, edit_away, :answer(:yes), say_no, :restore]) == :given
}
