// Finds the tests that the model solution's outputs belong to, and gives them those answers.
import ./board { Board }
import ./difference { Spot }
import ./intake { Dropped }
import ./pairing { Pair, Unused }
import ./problem { Rules }
import ./row { Row }
import ./submission { Submission, Version }
import ./wording { Wording, single_spaced }
import ./words { words_of }

pub type Outcome = unanswered | agrees | disagrees(own: Spot, solved: Spot)

// A test as it was seen, and what the solution gave when it read that input in this wording.
pub type Match {
  pub readonly key id: Int,
  pub readonly name: Text,
  pub readonly seen: Version,
  pub readonly wording: Wording,
  pub readonly output: Text,
  pub readonly outcome: Outcome,
}

// `unmatched` names the sorted tests that no usable pair belongs to.
pub data Plan { matches: List<Match> = [], unused: List<Unused> = [], unmatched: List<Text> = [] }

// The test would be exported with just the words of the pair's input, if the limits let it be.
spec fn belongs_to(pair: Pair, row: Row) -> Bool {
  row.report.finding is :checked(checked) and single_spaced(checked.tidied) == pair.input
}

spec fn Match.is_of(self, row: Row, pair: Pair) -> Bool {
  belongs_to(pair, row)
    and @id == row.submission.id
    and @seen == row.submission.version()
    and row.report.wording() == @wording
    and @output == pair.output
    and match @outcome {
      :unanswered => not row.standing().is_fresh
      :agrees => row.standing().is_fresh and words_of(@seen.answer.text()) == words_of(@output)
      :disagrees(_, _) =>
        row.standing().is_fresh and words_of(@seen.answer.text()) != words_of(@output)
    }
}

pub fn Plan.new(board: Board, files: [Dropped], not_text: [Text]) -> Plan {
  spec pairs = pairing.pair_up(files, not_text).pairs
  claim every found in result.matches {
    any row in board.rows {
      any pair in pairs { found.is_of(row, pair) }
    }
  }

  claim every row in board.rows {
    every pair in pairs {
      if belongs_to(pair, row) {
        any found in result.matches { found.id == row.submission.id }
      }
    }
  }

  paired = pairing.pair_up(files, not_text)
  var plan = Plan { unused: paired.unused }, exported = Set<Text>()
  for row in board.rows {
    checked = row.report.checked() else continue
    input = single_spaced(checked.tidied)
    if paired.pairs.first_where(pair => pair.input == input) is some(pair) {
      plan.matches.push(match_of(row, checked.wording, pair.output))
      _ = exported.add(input)
    } else if row.fate is :placed(_) {
      plan.unmatched.push(row.submission.name)
    }
  }

  for pair in paired.pairs {
    if not exported.has(pair.input) {
      plan.unused.push(Unused { files: pair.files, reason: :no_test })
    }
  }

  plan
}

fn match_of(row: Row, wording: Wording, output: Str) -> Match {
  sent = row.submission
  outcome: Outcome = if not row.standing().is_fresh {
    :unanswered
  } else if words_of(sent.answer.text()) == words_of(output) {
    :agrees
  } else {
    (own, solved) = difference.first_between(sent.answer.text(), output)
      else panic("answers that disagree have no difference")

    :disagrees(own, solved)
  }

  Match { id: sent.id, name: sent.name, seen: sent.version(), wording, output, outcome }
}

// Returns the test with the solution's answer taken in, or none if it's no longer as it was seen.
// `replaces` is the coach's choice for an answer that disagrees.
pub fn Match.applied_to(self, sent: Submission, replaces: Bool) -> Submission? {
  claim (result is none) == (sent.version() != @seen)
  claim if result is some(after) { after.id == sent.id and after.input == sent.input }
  claim if result is some(after) {
    after.is_sample == sent.is_sample and after.move() == sent.move()
  }

  claim if result is some(after) {
    if @outcome == :unanswered or (@outcome != :agrees and replaces) {
      after.answer == :fresh(@output)
        and after.backing.worked_out_for == @wording
        and after.standing(@wording) == :confirmed
    } else {
      after.answer == sent.answer
        and after.backing.worked_out_for == sent.backing.worked_out_for
        and after.backing.confirmed_for.has(@wording) == (@outcome == :agrees)
    }
  }

  // Nor can Restore or an earlier Undo bring back a confirmation that the pair contradicts.
  claim if result is some(after) {
    after.pairs_applied == sent.pairs_applied + 1
      and if after.original is some(first) {
        not first.contradicts(@wording.of(sent.input), @output)
      }
  }

  if sent.version() != @seen { return none }
  var after = sent
  after.note_pair(@output, @wording)
  match @outcome {
    :unanswered => after.take_answer(@output, @wording)
    :agrees => after.confirm(@wording)
    :disagrees(_, _) => {
      after.dispute()
      if replaces { after.take_answer(@output, @wording) }
    }
  }

  after
}

// What a plan's match can do to its test, whatever has become of that since.
pub proof fn applying_does_no_harm(
  rules: Rules,
  row: Row,
  pair: Pair,
  found: Match,
  sent: Submission,
  replaces: Bool,
) {
  require row.report.is_true_of(rules, row.submission.input), found.is_of(row, pair)

  // No fresh answer is replaced unless the coach chooses that.
  claim if found.applied_to(sent, replaces) is some(after) and after.answer != sent.answer {
    replaces or not sent.standing(row.report.wording()).is_fresh
  }

  // A new answer is the pair's output, and is tied to just the words of the pair's input.
  claim if found.applied_to(sent, replaces) is some(after) and after.answer != sent.answer {
    after.answer == :fresh(pair.output)
      and after.backing.worked_out_for is some(solved)
      and every text: Text {
        solved.is_of(after.input, text) == (single_spaced(text) == pair.input)
      }
  }

  // The answer ends up confirmed just when it has the output's words.
  claim if found.applied_to(sent, replaces) is some(after) {
    (after.standing(row.report.wording()) == :confirmed)
      == (words_of(after.answer.text()) == words_of(pair.output))
  }
}
