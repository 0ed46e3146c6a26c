// Tests whose counts are wrong or in doubt, and the repairs that they're offered.
import test_tabs { BrowserTab, css }
import ./helpers { download, open_blank, paste_tests, press_on_sheet, set_layout, settle }

with test_tabs

// A test whose 4 should be 3, though it can be read as it is. Its sheet is left open.
fn review_miscounted() -> BrowserTab {
  tab = open_blank()
  tab.type("Layout", "t\nt cases:\n  n\n  a[n]")
  paste_tests(tab, "=== ola\n2\n4\n1 2 3\n2\n1 5\n--- answer\n6\n6\n")
  expect tab.texts(css(".attention .badge")) == ["Needs approval"] and tab.is_disabled("Export")
  expect tab.texts(css(".attention .why"))
    == ["Line 3: The counts call for 4 values here, but the line has 3. Change n from 4 to 3?"]
  tab.click("Review ola")
  tab
}

test "a test that fits other counts shows both repairs, and its answer waits for the coach" {
  set_time_limit(120s)
  tab = review_miscounted()
  expect tab.texts(css(".suggestion h3"))
    == ["Change n from 4 to 3", "Keep the counts, and move the line breaks"]
  expect tab.texts(css(".change small")) == ["Line 2", "Line 3", "Line 4", "Line 5"]
  expect tab.texts(css(".change .before")) == ["4", "1 2 3", "2", "1 5"]
  expect tab.texts(css(".change .after")) == ["3", "1 2 3 2", "1", "5"]
  tab.click("Approve: Change n from 4 to 3")
  tab.click("Close")
  settle()
  files = download(tab, "task.zip")
  expect files.get("task/in/task1a.in") == "2\n3\n1 2 3\n2\n1 5\n"
  expect not files.has("task/out/task1a.out")

  press_on_sheet(tab, "Review ola", "It’s still right")
  expect download(tab, "task.zip").get("task/out/task1a.out") == "6\n6\n"
}

test "moved line breaks stay approved after a reload, until the original is restored" {
  set_time_limit(120s)
  tab = review_miscounted()
  tab.click("Approve: Keep the counts, and move the line breaks")
  settle()
  tab.reload()
  settle()
  expect tab.texts(css(".attention .badge")) == ["Stale answer"]
  files = download(tab, "task.zip")
  expect files.get("task/in/task1a.in") == "2\n4\n1 2 3 2\n1\n5\n"
  expect not files.has("task/out/task1a.out")

  tab.click("Review ola")
  tab.click("Restore the original")
  settle()
  expect tab.texts(css(".remark .badge")) == ["Needs approval"] and tab.is_disabled("Export")
  expect tab.count(css(".suggestion")) == 2
  expect tab.has_text(
    css(".suggestion:first-of-type"),
    "Approving marks the expected answer as stale.",
  )
}

test "two repairs that each correct two counts can be told apart, and the second approved" {
  tab = open_blank()
  tab.type("Layout", "k m q\na[k]\nm lines: u v\nq lines: x y")
  paste_tests(tab, "=== ola\n4 2 2\n7 8 9\n1 2\n3 4\n5 6\n")
  tab.click("Review ola")
  expect tab.texts(css(".suggestion h3")) == ["Correct 2 counts", "Correct 2 counts another way"]
  expect tab.texts(css(".change .after")) == ["3 2 1", "3 1 2"]
  tab.click("Approve: Correct 2 counts another way")
  settle()
  expect tab.has_text(css("[aria-label=Input] .listing"), "3 1 2")
}

test "a count that's squared is corrected only if a straight line happens to lead to it" {
  set_time_limit(120s)
  tab = open_blank()
  set_layout(tab, "n\na[n * n]")
  paste_tests(tab, "=== ola\n2\n{"1 ".repeat(9)}\n=== jan\n1\n{"1 ".repeat(16)}\n")
  tab.click("Review ola")
  expect tab.texts(css(".suggestion h3")) == ["Change n from 2 to 3", "Drop the last 5 values"]
  tab.click("Close")
  tab.click("Review jan")
  expect tab.texts(css(".suggestion h3")) == ["Drop the last 15 values"]
}
