// Remembers what has been found about each input, as a large test takes seconds to examine.
import ./board { Board }
import ./problem { Problem, Rules }
import ./report { Report }
import ./submission { Submission }

// A report along with what it's about, as it comes back from the worker.
pub type Examined { rules: Rules, input: Text, report: Report }
  claim @report.is_true_of(@rules, @input)

pub fn Examined.new(rules: Rules, input: Str) -> Examined {
  Examined { rules, input, report: report.examine(rules, input) }
}

// A report depends only on the rules and the input, so it's filed by its input.
pub type Reports { rules: Rules? = none, by_input: Map<Text, Report> = Map() }
  claim every input, found in @by_input { @rules is some(rules) and found.is_true_of(rules, input) }

pub fn Reports.new() -> Reports { Reports {} }

pub fn Reports.has(self, input: Str) -> Bool { @by_input.has(input) }

// Keeps only the reports that these rules gave, for inputs that are still here.
pub fn Reports.keep_only(edit self, rules: Rules, submissions: [Submission]) {
  if @rules != rules { @by_input.clear() }
  @rules = rules
  @by_input.retain((input, _) => submissions.any(sent => sent.input == input))
}

pub fn Reports.add(edit self, take examined: Examined) {
  if @rules == examined.rules { @by_input[examined.input] = examined.report }
}

// It's none unless every test has been examined by this task's rules.
pub fn Reports.board(self, problem: Problem, submissions: [Submission]) -> Board? {
  claim if result is some(board) {
    board.problem == problem and board.rows.map(row => row.submission) == submissions
  }

  :ready(rules) = problem.compile() else return none
  if @rules != rules { return none }
  var examined = List<(Submission, Report)>()
  for sent in submissions {
    examined.push((copy sent, copy try @by_input.get(sent.input)))
  }

  Board(problem, rules, examined)
}
