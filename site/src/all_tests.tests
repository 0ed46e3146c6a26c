import test_tabs { css, in_row }
import ./helpers { open_roads, settle, stage_figures, undo }

with test_tabs

test "the table has every test, with all the subtasks that it fits" {
  tab = open_roads()
  tab.click("All tests")
  expect tab.count(css("tbody tr")) == 15
  expect tab.texts(css("tbody tr:nth-child(4) td"))[1..]
    == ["staś-far", "Sorted", "dro1d", "1 2 4", "Given", "29"]
  tab.click("lena-kite")
  expect tab.is_visible("Approve: Add 1 to every vertex")
}

test "several tests are removed at once, and one Undo brings them all back" {
  tab = open_roads()
  tab.click("All tests")
  expect tab.is_disabled("Remove selected")
  for name in ["tomek-islands", "basia-too-far"] { tab.click(in_row(name, css("input"))) }
  tab.click("Remove selected")
  settle()
  expect stage_figures(tab)[0] == "12 of 13 can be read" and tab.is_visible("Removed 2 tests.")
  undo(tab)
  expect stage_figures(tab)[0] == "14 of 15 can be read"
}
