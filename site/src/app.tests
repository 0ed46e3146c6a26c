import test_tabs { css }
import ./helpers { names_in, open_roads, settle, stage_figures }

with test_tabs

test "a first visit shows the example, sorted into its subtasks" {
  tab = open_roads()
  expect names_in(tab, 1) == ["ola-triangle", "kuba-bowtie", "zosia-cube", "staś-far"]
  expect names_in(tab, 2) == ["janek-chain", "marta-longest"]
  expect names_in(tab, 3) == ["iga-star", "piotr-binary"]
  expect names_in(tab, 4) == ["hania-grid", "wojtek-wheel"]
  expect tab.texts(css("[aria-label='Subtask 2'] .file")) == ["dro2a", "dro2b"]
  expect tab.texts(css("[aria-label='Subtask 4'] .tile small")) == ["n=25, m=40", "n=11, m=20"]
  expect tab.is_visible("15 points · 4 tests")
}

test "each stage counts its tests, and a reload doesn't add the example again" {
  tab = open_roads()
  tab.reload()
  settle()
  expect stage_figures(tab) == [
    "14 of 15 can be read",
    "4 reformatted",
    "1 to approve",
    "11 within limits",
    "10 in subtasks",
  ]
}

test "each test that's left out is listed, with the reason" {
  tab = open_roads()
  expect tab.texts(css(".attention .name"))
    == ["antek-square", "lena-kite", "tomek-islands", "basia-too-far", "franek-first"]
  expect tab.texts(css(".attention .badge"))
    == ["Needs approval", "Needs approval", "Breaks a limit", "Breaks a limit", "Duplicate"]
  expect tab.texts(css(".attention .why")) == [
    "Line 5: The input ends where u is due. Change m from 5 to 4?",
    "Breaks “vertices in 1..n”: u is 0. Add 1 to every vertex?",
    "Breaks “connected”: vertex 4 is cut off from vertex 1.",
    "Breaks “w ≤ 10^18”: w is 1,000,000,000,000,000,001.",
    "The same as ola-triangle, once tidied. Their answers disagree!",
  ]
}

test "the limits that no test reaches are marked, with how near the tests get" {
  tab = open_roads()
  expect tab.texts(css(".unreached .limit")) == ["w ≤ 10^9", "m ≤ 2000"]
  expect tab.texts(css(".unreached small"))
    == ["unreached: dro3b gets to 600,000,000", "unreached: dro2b gets to 999"]
  expect tab.texts(css(".general li:not(.unreached) small"))
    == ["reached by dro1d", "reached by dro2b", "reached by dro1b", "reached by dro1d"]
  expect (tab.attribute(css(".general .unreached .fill"), "style") else "").contains("49%")
}

test "the board and a test's sheet fit a phone" {
  tab = open_roads()
  tab.resize(360, 740)
  expect not tab.overflows_horizontally(css("html"))
  expect tab.bounding_box("Export").y == tab.bounding_box("Add tests").y
  tab.click("Review lena-kite")
  expect not tab.overflows_horizontally(css("dialog"))
}

test "clicking and typing at random breaks nothing" {
  set_time_limit(3m)
  open_roads().run_random_steps(80)
}
