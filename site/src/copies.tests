import test_tabs { BrowserTab, css }
import ./helpers {
  apply, edit_on_sheet, exported, give, is_sample, names_in, open_roads, open_sums, pair,
  paste_tests, press_on_sheet, remove_test, save, set_layout, settle, undo,
}

with test_tabs

const jan_moved: List<Text> = ["sum2a: 1 / 5 → 5", "sum2b: 3 / 1 2 3 → 6"]

// ewa was moved, and then jan took its place.
fn open_replaced() -> BrowserTab {
  tab = open_sums()
  paste_tests(
    tab,
    "=== jan\n1\n5\n=== ewa\n1\n5\n--- answer\n5\n=== ola\n3\n1 2 3\n--- answer\n6\n",
  )

  press_on_sheet(tab, "ewa", "Move to subtask 2")
  give(tab, pair("a", "1\n5\n", "5\n"))
  apply(tab)
  expect tab.texts(css(".tile .name")) == ["jan", "ola"] and exported(tab) == jan_moved
  tab.reload()
  settle()
  tab
}

test "a move holds when answers bring in another copy, and when the moved one is removed" {
  set_time_limit(120s)
  tab = open_replaced()
  expect exported(tab) == jan_moved
  remove_test(tab, "Review ewa")
  expect exported(tab) == jan_moved
}

test "the latest move decides, even if it's back to the first subtask and that copy is removed" {
  set_time_limit(120s)
  tab = open_replaced()
  press_on_sheet(tab, "jan", "Move to subtask 1")
  remove_test(tab, "jan")
  expect tab.texts(css(".tile .name")) == ["ewa", "ola"]
  expect exported(tab) == ["sum1a: 1 / 5 → 5", "sum2a: 3 / 1 2 3 → 6"]
}

test "a move holds for a copy that's added later" {
  set_time_limit(120s)
  tab = open_sums()
  paste_tests(tab, "=== ewa\n1\n5\n")
  press_on_sheet(tab, "ewa", "Move to subtask 2")
  paste_tests(tab, "=== jan\n1\n5\n--- answer\n5\n")
  expect exported(tab) == ["sum2a: 1 / 5 → 5"]
}

// ola was ticked, and was listed as a duplicate of jan.
fn open_without_ticked() -> BrowserTab {
  tab = open_sums()
  paste_tests(tab, "=== ola\n2\n1 2\n=== jan\n2\n1 2\n--- answer\n3\n")
  press_on_sheet(tab, "Review ola", "Sample")
  expect tab.texts(css(".attention .badge")) == ["Duplicate"]
  remove_test(tab, "Review ola")
  tab
}

test "a sample stays one when its ticked duplicate is removed, until it's unticked" {
  set_time_limit(120s)
  tab = open_without_ticked()
  expect exported(tab) == ["sum0a: 2 / 1 2 → 3"]
  press_on_sheet(tab, "jan", "Sample")
  expect exported(tab) == ["sum1a: 2 / 1 2 → 3"]
}

test "undoing the removal takes the tick back from the copy" {
  set_time_limit(120s)
  tab = open_without_ticked()
  undo(tab)
  expect exported(tab) == ["sum0a: 2 / 1 2 → 3"]
  press_on_sheet(tab, "Review ola", "Sample")
  expect exported(tab) == ["sum1a: 2 / 1 2 → 3"]
}

test "undoing a removal doesn't bring back a move over one that has been made since" {
  set_time_limit(120s)
  tab = open_replaced()
  remove_test(tab, "Review ewa")
  press_on_sheet(tab, "jan", "Move to subtask 1")
  undo(tab)
  expect tab.is_visible("Review ewa")
    and exported(tab) == ["sum1a: 1 / 5 → 5", "sum2a: 3 / 1 2 3 → 6"]
}

test "removing a test promotes its duplicate, until that's undone" {
  tab = open_roads()
  remove_test(tab, "ola-triangle")
  expect names_in(tab, 1) == ["kuba-bowtie", "zosia-cube", "staś-far", "franek-first"]
  undo(tab)
  expect names_in(tab, 1) == ["ola-triangle", "kuba-bowtie", "zosia-cube", "staś-far"]
}

test "a moved sample that's removed leaves its copy ticked, and Undo gives it both back" {
  set_time_limit(120s)
  tab = open_sums()
  paste_tests(tab, "=== ola\n2\n1 2\n--- answer\n3\n=== jan\n2\n1 2\n")
  press_on_sheet(tab, "ola", "Move to subtask 2")
  press_on_sheet(tab, "ola", "Sample")
  remove_test(tab, "ola")
  expect is_sample(tab, "jan") and exported(tab) == ["sum0a: 2 / 1 2"]
  undo(tab)
  expect not is_sample(tab, "Review jan") and exported(tab) == ["sum0a: 2 / 1 2 → 3"]
  press_on_sheet(tab, "ola", "Sample")
  expect exported(tab) == ["sum2a: 2 / 1 2 → 3"]
}

test "when the moved copy is edited into another input, both are in its subtask" {
  set_time_limit(120s)
  tab = open_replaced()
  tab.click("Review ewa")
  save(tab, "Edit input", "1\n6\n")
  expect names_in(tab, 2) == ["jan", "ewa", "ola"]
}

test "when the moved copy is restored to another input, both are in its subtask" {
  set_time_limit(120s)
  tab = open_sums()
  paste_tests(tab, "=== ola\n1\n5\n=== ewa\n1\n6\n")
  edit_on_sheet(tab, "ola", "Edit input", "1\n6\n")
  press_on_sheet(tab, "ola", "Move to subtask 2")
  expect exported(tab) == ["sum2a: 1 / 6"]
  press_on_sheet(tab, "ola", "Restore the original")
  expect exported(tab) == ["sum2a: 1 / 5", "sum2b: 1 / 6"] and names_in(tab, 1) == []
}

test "when the moved copy's restore is undone, both are in its subtask" {
  set_time_limit(120s)
  tab = open_sums()
  paste_tests(tab, "=== ola\n1\n5\n=== ewa\n1\n5\n")
  edit_on_sheet(tab, "ola", "Edit input", "1\n6\n")
  press_on_sheet(tab, "ola", "Restore the original")
  press_on_sheet(tab, "ola", "Move to subtask 2")
  undo(tab)
  expect exported(tab) == ["sum2a: 1 / 6", "sum2b: 1 / 5"]
}

test "when the moved copy is repaired into another input, both are in its subtask" {
  set_time_limit(120s)
  tab = open_sums()
  set_layout(tab, "n\n1 edges on 0..n: u v")
  paste_tests(tab, "=== ola\n2\n0 1\n=== ewa\n2\n0 1\n")
  press_on_sheet(tab, "ola", "Move to subtask 2")
  set_layout(tab, "n\n1 edges on 1..n: u v")
  press_on_sheet(tab, "Review ola", "Approve: Add 1 to every vertex")
  set_layout(tab, "n\n1 edges on 0..n: u v")
  expect exported(tab) == ["sum2a: 2 / 1 2", "sum2b: 2 / 0 1"]
}
