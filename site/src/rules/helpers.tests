import ./problem { Problem, Rules }

// A list of up to 5 numbers from 0 to 100, with three subtasks.
pub fn list_problem() -> Problem {
  var task = Problem {
    title: "Sums",
    code: "sum",
    layout: "n\na[n]",
    limits: "1 <= n <= 5\n0 <= a <= 100",
  }

  task.add_subtask(name: "Short", points: 20, limits: "n < 3")
  task.add_subtask(name: "Sorted", points: 30, limits: "sorted a")
  task.add_subtask(name: "Small", points: 50, limits: "a <= 50")
  task
}

pub fn rules_of(task: Problem) -> Rules {
  :ready(rules) = task.compile() else panic("the description has a mistake")
  rules
}
