import test_tabs { css }
import ./helpers { names_in, open_roads, settle, stage_figures }

with test_tabs

test "a first visit shows the example, sorted into its subtasks" {
  tab = open_roads()
  expect names_in(tab, 1) == ["ola-triangle", "kuba-bowtie", "zosia-cube", "staś-far"]
  expect names_in(tab, 2) == ["janek-chain", "marta-longest"]
  expect names_in(tab, 3) == ["iga-star", "piotr-binary"]
  expect names_in(tab, 4) == ["hania-grid", "wojtek-wheel"]
  expect tab.texts(css("[aria-label='Subtask 2'] .file")) == ["dro2a", "dro2b"]
  expect tab.texts(css("[aria-label='Subtask 4'] small")) == ["n = 25, m = 40", "n = 11, m = 20"]
  expect tab.is_visible("15 points · 4 tests")
}

test "each stage counts its tests, and a reload doesn't add the example again" {
  tab = open_roads()
  tab.reload()
  settle()
  expect stage_figures(tab) == [
    "14 of 15 can be read",
    "4 reformatted",
    "1 to approve",
    "11 within limits",
    "10 in subtasks",
  ]
}
