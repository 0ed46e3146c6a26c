// New task, and the examples that it offers.
import test_tabs { css }
import ./helpers { names_in, open_page, open_roads, settle, stage_figures, start_over }

with test_tabs

test "a task is replaced only if the coach agrees, and a blank one stays blank" {
  set_time_limit(120s)
  tab = open_roads()
  tab.click("New task")
  tab.click("A blank task")
  expect tab.is_visible("Its description and its 15 tests will be erased from this browser.")
  tab.click("Cancel")
  expect names_in(tab, 2).size == 2
  start_over(tab, "A blank task")
  tab.reload()
  settle()
  expect tab.is_visible("No tests yet") and tab.value("Layout") == "n\na[n]"
}

test "Undo doesn't bring an old subtask into a new task" {
  set_time_limit(120s)
  tab = open_roads()
  tab.click("Remove subtask 2")
  start_over(tab, "A blank task")
  tab.click("Undo")
  expect tab.count(css(".subtask")) == 1
}

test "nor does it if another tab has started the new task" {
  set_time_limit(120s)
  (tab, other) = (open_roads(), open_page())
  tab.click("Remove subtask 2")
  start_over(other, "A blank task")
  tab.click("Undo")
  expect tab.count(css(".subtask")) == 1
}

test "the other examples sort as they're meant to" {
  set_time_limit(120s)
  tab = open_roads()
  start_over(tab, "Coins: cases with huge numbers")
  expect [names_in(tab, 1), names_in(tab, 2), names_in(tab, 3)]
    == [["ola-shuffled", "kuba-two"], ["iga-edge"], ["janek-over", "zosia-huge"]]
  start_over(tab, "Maze: a grid of letters")
  expect [names_in(tab, 1), names_in(tab, 2), names_in(tab, 3)]
    == [["ola-corridor"], ["kuba-hall"], ["iga-snake"]]
  expect stage_figures(tab)
    == ["5 of 6 can be read", "1 reformatted", "3 within limits", "3 in subtasks"]
}
