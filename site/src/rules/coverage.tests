import ./helpers { board_of, list_problem, submissions }

fn told(found: [Reach]) -> List<Text> { found.map(reach => "{reach.limit}: {reach.describe()}") }

test "general limits are reached by any exported test, but not by one that's left out" {
  sorted = board_of(list_problem(), submissions(["1 7", "4 1 2 3 99", "5 100 0 0 0 0"]))
  expect told(of_general_limits(sorted)) == [
    "n ≥ 1: reached by sum1a",
    "n ≤ 5: unreached: sum2a gets to 4",
    "a ≥ 0: unreached: sum2a gets to 1",
    "a ≤ 100: unreached: sum2a gets to 99",
  ]

  expect of_general_limits(sorted).map(reach => reach.percent() else -1) == [100, 80, -1, 99]
}

test "a subtask's limit isn't reached by another subtask's test" {
  sorted = board_of(list_problem(), submissions(["2 50 50", "3 9 8 7"]))
  expect told(of_subtask(sorted, 0)) == ["n < 3: reached by sum1a"]
  expect told(of_subtask(sorted, 1)) == []
  expect told(of_subtask(sorted, 2)) == ["a ≤ 50: unreached: sum3a gets to 9"]
  expect unreached_count(sorted) == 5
}

test "with no tests, no limit is reached" {
  sorted = board_of(list_problem(), [])
  expect told(of_subtask(sorted, 0)) == ["n < 3: unreached: no test tries it"]
  expect unreached_count(sorted) == 6
}

test "one short of a huge bound isn't reaching it" {
  var task = list_problem()
  task.limits = "a <= 10^20"
  reach = of_general_limits(board_of(task, submissions(["1 99999999999999999999"])))[0]
  expect not reach.is_reached() and reach.percent() == 99
}

test "a strict lower bound is reached by the next number, and = and ≠ have nothing to reach" {
  var task = list_problem()
  task.limits = "a > 6; n = 1; a != 9"
  expect told(of_general_limits(board_of(task, submissions(["1 7"]))))
    == ["a > 6: reached by sum1a"]
}
