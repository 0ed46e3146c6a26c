import ./helpers { board_of, list_problem, submissions }
import ./problem { Problem }

fn about_zeros(task: Problem, inputs: [Str]) -> List<Text> {
  about(board_of(task, submissions(inputs))).filter(warning => warning.contains("zeros"))
}

fn naming(names: Str) -> List<Text> {
  ["Leading zeros were dropped in {names}. In the layout, word(…) keeps them."]
}

test "a test is named just when one of its integers had a leading zero, whatever its sign" {
  var task = Problem { layout: "word(s) a" }
  task.add_subtask()
  (sign, zeros) = (each("", "+", "-"), each("", "0", "00"))
  digits = each("0", "7", "100", "10203".repeat(9))
  expect about_zeros(task, ["007  {sign}{zeros}{digits}"])
    == if zeros == "" { [] } else { naming("0") }
}

test "each exported test that loses a zero is named, and none that's left out or a duplicate" {
  inputs = ["1\n5\n", "1\n05\n", "01\n6\n", "1\n0101\n", "2\n7 08\n", "2\n09\n"]
  expect about_zeros(list_problem(), inputs) == naming("2, 4")
}
