// One test on the board, with what the pipeline has found and where it goes.
import ./report { Report, all_met }
import ./sorting { Fate }
import ./submission { Standing, Submission }
import ./words { words_of }

pub table Status | label: Str {
  needs_approval | "Needs approval"
  unreadable     | "Unreadable"
  outside_limits | "Breaks a limit"
  no_subtask     | "Fits no subtask"
  duplicate      | "Duplicate"
  sorted         | "Sorted"
}

// `file` is what the test is called in the package, such as "dro2b", if it's in it.
pub data Row { submission: Submission, report: Report, fate: Fate, file: Text? = none }

pub fn Row.standing(self) -> Standing { @submission.standing(@report.wording()) }

pub fn Row.status(self) -> Status {
  match @fate {
    :placed(_) => :sorted
    :duplicate(_) => :duplicate
    :left_out => {
      if not @report.repairs.is_empty() { return :needs_approval }
      checked = @report.checked() else return :unreadable
      if all_met(checked.general) { :no_subtask } else { :outside_limits }
    }
  }
}

// If two copies of a test come with different answers, somebody's solution is wrong.
pub fn Row.disagrees_with(self, other: Row) -> Bool {
  @standing().is_fresh
    and other.standing().is_fresh
    and words_of(@submission.answer.text()) != words_of(other.submission.answer.text())
}
