import test_tabs { BrowserTab, css }
import ./helpers {
  apply, download, exported, give, is_sample, names_in, open_page, open_sums, pair, paste_tests,
  press_on_sheet, remove_test, save, settle, stage_figures, tests_in, undo,
}

with test_tabs

// These were saved before there were samples.
const four_tests: List<Text> = [
  `{"id":1,"name":"ola","input":"2\n1 2\n","answer":{"fresh":"3\n"}}`,
  `{"id":2,"name":"jan","input":"3\n1 2 3\n","answer":{"fresh":"6\n"}}`,
  `{"id":3,"name":"ewa","input":"1\n5\n","answer":{"fresh":"5\n"}}`,
  `{"id":4,"name":"kuba","input":"5\n1 1 1 1 4\n","answer":{"fresh":"8\n"}}`,
]

const scores = "title: \"\"\nscores:\n  1: 40\n  2: 60\n"

fn samples(tab: BrowserTab) -> List<Text> { tab.texts(css("[aria-label=Samples] .name")) }

fn lanes(tab: BrowserTab) -> List<Text> { tab.texts(css(".lane h3")) }

// The export dialog's title, its groups and its warnings.
fn offer(tab: BrowserTab) -> List<Text> {
  tab.click("Export")
  found = tab.texts(css("dialog h2, .contents li > :last-child, .warnings li"))
  tab.click("Cancel")
  found
}

test "a task that was saved before there were samples has none, and the same package" {
  set_time_limit(120s)
  tab = open_sums(saved: four_tests)
  expect lanes(tab) == ["1", "2"] and stage_figures(tab).last() == "3 in subtasks"
  files = download(tab, "sum.zip")
  expect tests_in(files) == ["sum1a: 2 / 1 2 → 3", "sum1b: 1 / 5 → 5", "sum2a: 3 / 1 2 3 → 6"]
  expect files.get("sum/config.yml") == scores
  expect files.get("sum/report.txt")
    == "Exported\nsum1a: ola\nsum1b: ewa\nsum2a: jan\n\nLeft out\n"
      + "kuba: It keeps the general limits, but not those of any subtask.\n"

  for button in ["ola", "jan", "ewa", "Review kuba"] { expect not is_sample(tab, button) }
}

test "a ticked test is sum0a, after a reload too, and unticking it puts everything back" {
  set_time_limit(120s)
  tab = open_sums(saved: four_tests)
  at_first = download(tab, "sum.zip")
  press_on_sheet(tab, "ola", "Sample")
  for _ in 0..2 {
    files = download(tab, "sum.zip")
    expect tests_in(files) == ["sum0a: 2 / 1 2 → 3", "sum1a: 1 / 5 → 5", "sum2a: 3 / 1 2 3 → 6"]
    expect files.get("sum/config.yml") == scores
    expect (files.get("sum/report.txt") else "").lines()[1] == "sum0a: ola"
    expect lanes(tab) == ["0 Samples", "1", "2"] and samples(tab) == ["ola"]
    expect tab.is_visible("No points · 1 test") and stage_figures(tab).last() == "3 in groups"
    tab.reload()
    settle()
  }

  press_on_sheet(tab, "ola", "Sample")
  expect lanes(tab) == ["1", "2"] and download(tab, "sum.zip") == at_first
}

test "samples are in the order that they were added, and needn't fit a subtask" {
  set_time_limit(120s)
  tab = open_sums(saved: four_tests)
  press_on_sheet(tab, "Review kuba", "Sample")
  press_on_sheet(tab, "ola", "Sample")
  expect exported(tab)[..2] == ["sum0a: 2 / 1 2 → 3", "sum0b: 5 / 1 1 1 1 4 → 8"]
  expect offer(tab) == [
    "Export 4 tests", "sum0a sum0b", "sum1a", "sum2a",
    "4 exported answers are unconfirmed.", "2 limits aren’t reached by any test.",
  ]

  tab.click("All tests")
  expect tab.texts(css("tbody td:nth-child(4)")) == ["sum0a", "sum2a", "sum1a", "sum0b"]
  expect tab.texts(css("tbody td:nth-child(3)")) == ["Sorted", "Sorted", "Sorted", "Sorted"]
  tab.click("By subtask")
  press_on_sheet(tab, "kuba", "Sample")
  expect tab.texts(css(".attention .badge")) == ["Fits no subtask"] and samples(tab) == ["ola"]
  expect offer(tab).has("1 test is left out.")
}

test "a test that's unticked goes back to the subtask that it was moved to" {
  set_time_limit(120s)
  tab = open_sums(saved: four_tests)
  tab.click("ewa")
  tab.click("Move to subtask 2")
  settle()
  expect tab.is_visible("Will be exported as sum2b, with its answer.")
  expect tab.is_visible("Move to subtask 1")
  tab.click("Sample")
  settle()
  expect tab.is_visible("Will be exported as sum0a, with its answer.")
  expect names_in(tab, 2) == ["jan"] and not tab.is_visible("Move to subtask 1")
  tab.click("Sample")
  settle()
  expect tab.is_visible("Will be exported as sum2b, with its answer.")
}

test "a package may have only samples, and keeps its subtasks' points" {
  set_time_limit(120s)
  tab = open_sums(saved: four_tests)
  press_on_sheet(tab, "jan", "Sample")
  expect offer(tab).has("1 subtask has no tests.")
  for button in ["ola", "ewa", "Review kuba"] { press_on_sheet(tab, button, "Sample") }
  files = download(tab, "sum.zip")
  expect tests_in(files) == [
    "sum0a: 2 / 1 2 → 3",
    "sum0b: 3 / 1 2 3 → 6",
    "sum0c: 1 / 5 → 5",
    "sum0d: 5 / 1 1 1 1 4 → 8",
  ]
  expect files.get("sum/config.yml") == scores
}

test "the tick stays through renaming, editing, reordering the subtasks and an undone removal" {
  set_time_limit(120s)
  tab = open_sums(saved: four_tests)
  press_on_sheet(tab, "ola", "Sample")
  tab.click("ola")
  tab.type("Name", "first")
  save(tab, "Edit input", "2\n1  2\n")
  tab.click("Close")
  tab.type("Name of subtask 2", "Large")
  tab.focus("Move Large")
  for key in ["space", "up", "space"] { tab.press(key) }
  settle()
  expect exported(tab) == ["sum0a: 2 / 1 2 → 3", "sum1a: 3 / 1 2 3 → 6", "sum1b: 1 / 5 → 5"]
  remove_test(tab, "first")
  expect samples(tab) == []
  undo(tab)
  expect samples(tab) == ["first"]
}

test "Add answers confirms a sample, and names one that's unmatched" {
  set_time_limit(120s)
  tab = open_sums(saved: four_tests)
  for button in ["ola", "Review kuba"] { press_on_sheet(tab, button, "Sample") }
  give(tab, pair("a", "2\n1 2\n", "3\n"))
  expect tab.texts(css("[aria-label=Agrees] li")) == ["ola"]
  expect tab.texts(css("[aria-label=Unmatched] li")) == ["jan", "ewa", "kuba"]
  apply(tab)
  expect (download(tab, "sum.zip").get("sum/report.txt") else "").lines()[1]
    == "sum0a: ola; answer confirmed"
  expect offer(tab).has("3 exported answers are unconfirmed.")

  press_on_sheet(tab, "ola", "Sample")
  undo(tab)
  expect samples(tab) == ["kuba"] and offer(tab).has("4 exported answers are unconfirmed.")
}

test "a ticked test waits for its repair like any other, and is a sample once that's approved" {
  set_time_limit(120s)
  tab = open_sums(saved: four_tests)
  paste_tests(tab, "=== iga\n3\n7 8\n")
  press_on_sheet(tab, "Review iga", "Sample")
  expect samples(tab) == []
  tab.click("Review iga")
  tab.click("Approve: Change n from 3 to 2")
  settle()
  expect tab.is_checked("Sample") and samples(tab) == ["iga"]
}

test "a tick in one tab and an edit in another both stay" {
  set_time_limit(120s)
  (tab, other) = (open_sums(saved: four_tests), open_page())
  other.click("ola")
  other.click("Edit answer")
  other.type("Text", "4")
  press_on_sheet(tab, "ola", "Sample")
  other.click("Save")
  settle()
  expect other.is_checked("Sample") and exported(tab)[0] == "sum0a: 2 / 1 2 → 4"
}
