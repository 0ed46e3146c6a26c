import ./board { Board }
import ./problem { Problem, Rules }
import ./report
import ./submission { Submission }

// A list of up to 5 numbers from 0 to 100, with three subtasks.
pub fn list_problem() -> Problem {
  var task = Problem {
    title: "Sums",
    code: "sum",
    layout: "n\na[n]",
    limits: "1 <= n <= 5\n0 <= a <= 100",
  }

  task.add_subtask(name: "Short", points: 20, limits: "n < 3")
  task.add_subtask(name: "Sorted", points: 30, limits: "sorted a")
  task.add_subtask(name: "Small", points: 50, limits: "a <= 50")
  task
}

pub fn rules_of(task: Problem) -> Rules {
  :ready(rules) = task.compile() else panic("the description has a mistake")
  rules
}

// Tests called "0", "1" and so on, with no answers.
pub fn submissions(inputs: [Str]) -> List<Submission> {
  List.filled_by(inputs.size, id => Submission(id, "{id}", inputs[id]))
}

pub fn board_of(task: Problem, sent: [Submission]) -> Board {
  rules = rules_of(task)
  Board(task, rules, sent.map(it => (copy it, report.examine(rules, it.input))))
}
