import test_tabs { css, wait }
import ./helpers { names_in, open_blank, open_page, open_roads, paste_tests, settle, stage_figures }

with test_tabs

test "a wrong count is repaired only once it's approved, and the answer goes stale" {
  tab = open_roads()
  tab.click("Review antek-square")
  expect tab.has_text(css(".suggestion"), "Approving marks the expected answer as stale.")
  expect tab.texts(css(".change small")) == ["Line 1"]
  expect tab.texts(css(".change .before")) == ["4 5"]
    and tab.texts(css(".change .after")) == ["4 4"]
  expect tab.texts(css("ins")) == ["4"]
  tab.press("escape")
  expect not names_in(tab, 1).has("antek-square")

  tab.click("Review antek-square")
  tab.click("Approve: Change m from 5 to 4")
  settle()
  expect tab.is_visible(
    "Will be exported as dro1e, but without its answer, which was for other values."
  )
  expect tab.count(css(".suggestion")) == 0
  tab.reload()
  settle()
  expect names_in(tab, 1).last() == "antek-square"
  expect tab.texts(css(".tile .badge")) == ["Stale answer"]
  expect tab.texts(css(".attention .badge")).last() == "Stale answer"
}

test "nothing but a press applies a repair: not time, a key, the pointer or a reload" {
  tab = open_roads()
  tab.click("Review antek-square")
  tab.hover("Approve: Change m from 5 to 4")
  wait(2s)
  tab.press("enter")
  settle()
  tab.reload()
  settle()
  tab.click("Review antek-square")
  expect tab.is_visible("Approve: Change m from 5 to 4")
  expect not tab.is_visible("Restore the original")
}

test "a repair that two tabs approve is made once" {
  set_time_limit(120s)
  tabs = [open_roads(), open_page()]
  for tab in tabs { tab.click("Review lena-kite") }
  tabs[0].double_click("Approve: Add 1 to every vertex")
  if tabs[1].is_visible("Approve: Add 1 to every vertex") {
    tabs[1].click("Approve: Add 1 to every vertex")
  }

  settle()
  for tab in tabs {
    expect tab.has_text(css("[aria-label=Input] .listing"), "4 6 4")
  }
}

test "renumbering can be turned off" {
  tab = open_roads()
  tab.click("Offer to renumber vertices")
  settle()
  expect stage_figures(tab).size == 4
  tab.click("Review lena-kite")
  expect tab.count(css(".suggestion")) == 0
    and tab.texts(css(".remark .badge")) == ["Breaks a limit"]
}

test "tidying is explained, and the stray blanks can be seen" {
  tab = open_roads()
  tab.click("kuba-bowtie")
  expect tab.is_visible(
    "Tidied without changing a value: Windows line endings, stray spaces or tabs, stray blank lines, plus signs or leading zeros, no newline at the end."
  )
  expect tab.has_text(css("[aria-label=Input] .listing"), "3 4 2")
  tab.click("Before tidying")
  expect tab.has_text(css("[aria-label=Input] .listing"), "5··6·\\r")
}

test "a test can move only to a subtask that it fits, and leaves when it no longer does" {
  tab = open_roads()
  tab.click("staś-far")
  expect tab.texts(css(".breach")) == ["w is 1,000,000,000,000,000,000, on line 2"]
  expect tab.is_visible("Move to subtask 4") and not tab.is_visible("Move to subtask 3")
  tab.click("Move to subtask 2")
  settle()
  expect tab.is_visible("Moved here")
  tab.click("Close")
  expect names_in(tab, 2) == ["staś-far", "janek-chain", "marta-longest"]
  tab.type("Limits of subtask 2", "path; n >= 3")
  settle()
  expect names_in(tab, 1).has("staś-far") and not names_in(tab, 2).has("staś-far")
}

test "a test's picture has its own vertices and edges" {
  tab = open_roads()
  expect tab.count(css("[aria-label='Subtask 4'] line")) == 40 + 20
  tab.click("Review lena-kite")
  expect tab.texts(css("figure text")) == ["1", "2", "3", "4", "5", "6", "0"]
  expect tab.count(css("figure line")) == 6 and tab.count(css("figure .stray")) == 1
}

test "a double click approves one repair, and not the one that takes its place" {
  tab = open_blank()
  paste_tests(tab, "=== ola\n3\n1e3 5\n")
  tab.click("Review ola")
  tab.point_at(css(".suggestion button"), 10.0, 10.0)
  for _ in 0..2 {
    tab.pointer_down()
    tab.pointer_up()
    wait(100ms)
  }

  expect tab.is_visible("Changed since it came: Write “1e3” as “1000”.")
  wait(1s)
  tab.click("Approve: Change n from 3 to 2")
  settle()
  expect tab.is_visible("Will be exported as task1a. It has no answer.")
}

test "a list's bars stand on one line, as tall as its values" {
  tab = open_blank()
  paste_tests(tab, "=== ola\n2\n10 40\n")
  tab.click("ola")
  bars = [css("figure rect:nth-of-type(1)"), css("figure rect:nth-of-type(2)")]
  expect bars.map(bar => (tab.attribute(bar, "y") else "", tab.attribute(bar, "height") else ""))
    == [("75", "25"), ("0", "100")]
}

test "a long line in a repair leaves as much room for what it would become" {
  tab = open_blank()
  paste_tests(tab, "=== ola\n28\n" + "123456789 ".repeat(29))
  tab.click("Review ola")
  for width in [1400, 390] {
    tab.resize(width, 900)
    (before, after) = (css(".or + .suggestion .before"), css(".or + .suggestion .after"))
    expect tab.bounding_box(after).width >= tab.bounding_box(before).width * 0.8
  }
}
