import ./helpers { board_of, list_problem, submissions }
import ./problem { Problem }
import ./submission { Move }

fn told(found: [Reach]) -> List<Text> { found.map(reach => "{reach.limit}: {reach.describe()}") }

test "general limits are reached by any exported test, but not by one that's left out" {
  sorted = board_of(list_problem(), submissions(["1 7", "4 1 2 3 99", "5 100 0 0 0 0"]))
  expect told(of_general_limits(sorted)) == [
    "n ≥ 1: reached by sum1a",
    "n ≤ 5: unreached: sum2a gets to 4",
    "a ≥ 0: unreached: sum2a gets to 1",
    "a ≤ 100: unreached: sum2a gets to 99",
  ]

  expect of_general_limits(sorted).map(reach => reach.percent() else -1) == [100, 80, -1, 99]
}

test "a subtask's limit isn't reached by another subtask's test" {
  sorted = board_of(list_problem(), submissions(["2 50 50", "3 9 8 7"]))
  expect told(of_subtask(sorted, 0)) == ["n < 3: reached by sum1a"]
  expect told(of_subtask(sorted, 1)) == []
  expect told(of_subtask(sorted, 2)) == ["a ≤ 50: unreached: sum3a gets to 9"]
  expect unreached_count(sorted) == 5
}

test "with no tests, no limit is reached" {
  sorted = board_of(list_problem(), [])
  expect told(of_subtask(sorted, 0)) == ["n < 3: unreached: no test tries it"]
  expect unreached_count(sorted) == 6
}

test "one short of a huge bound isn't reaching it" {
  var task = list_problem()
  task.limits = "a <= 10^20"
  reach = of_general_limits(board_of(task, submissions(["1 99999999999999999999"])))[0]
  expect not reach.is_reached() and reach.percent() == 99
}

test "a strict lower bound is reached by the next number, and = and ≠ have nothing to reach" {
  var task = list_problem()
  task.limits = "a > 6; n = 1; a != 9"
  expect told(of_general_limits(board_of(task, submissions(["1 7"]))))
    == ["a > 6: reached by sum1a"]
}

test "a bound that depends on the case is reached only within one case" {
  var task = Problem { layout: "t\nt cases:\n  n\n  a[n]", limits: "a < n; sum(n) <= 5" }
  task.add_subtask()
  expect told(of_general_limits(board_of(task, submissions(["2\n1\n-5\n3\n0 1 0"]))))
    == ["a < n: unreached: task1a gets to 1", "sum(n) ≤ 5: unreached: task1a gets to 4"]
  expect told(of_general_limits(board_of(task, submissions(["2\n1\n0\n4\n0 1 0 1"]))))
    == ["a < n: reached by task1a", "sum(n) ≤ 5: reached by task1a"]
}

test "a test that's moved to another subtask takes its reach with it" {
  var sent = submissions(["2 50 50"])
  sent[0].set_move(Move { at: 1, subtask_id: 3 })
  sorted = board_of(list_problem(), sent)
  expect told(of_subtask(sorted, 0)) == ["n < 3: unreached: no test tries it"]
  expect told(of_subtask(sorted, 2)) == ["a ≤ 50: reached by sum3a"]
}

test "both ends of a symmetric bound are reached, at the same distance from 0" {
  var task = Problem { layout: "n x", limits: "-n / 2 <= x <= n / 2" }
  task.add_subtask()
  sorted = board_of(task, submissions(["5 -2", "5 2", "5 -3", "5 3"]))
  expect sorted.rows.map(row => row.status())
    == [:sorted, :sorted, :outside_limits, :outside_limits]
  expect told(of_general_limits(sorted))
    == ["x ≥ -n / 2: reached by task1a", "x ≤ n / 2: reached by task1b"]
}

test "a sample can reach a general limit, but not a subtask's" {
  var sent = submissions(["2 0 50"])
  sent[0].set_sample(true)
  sorted = board_of(list_problem(), sent)
  expect told(of_general_limits(sorted))[2] == "a ≥ 0: reached by sum0a"
  expect told(of_subtask(sorted, 0)) == ["n < 3: unreached: no test tries it"]
}
