import test_tabs { BrowserTab, css }
import ./helpers {
  apply, edit_on_sheet, exported, give, open_roads, open_sums, pair, paste_tests, press_on_sheet,
  save, set_layout, settle, stale_note, unconfirmed, undo,
}

with test_tabs

const one_unconfirmed: List<Text> = ["1 exported answer is unconfirmed."]

fn solve(tab: BrowserTab, output: Str, replaces: Bool = false) {
  give(tab, pair("a", "2\n1 2\n", output))
  if replaces { tab.click("Replace the answer of ola") }
  apply(tab)
}

test "the first answer isn't restored as confirmed once the solution has given another" {
  set_time_limit(120s)
  (is_solved_again, is_edited_again, answer, warnings) = each(
    (true, false, 3, List<Text>()),
    (true, true, 4, one_unconfirmed),
    (false, false, 4, List<Text>()),
  )

  tab = open_sums()
  paste_tests(tab, "=== ola\n2\n1 2\n")
  solve(tab, "4")
  edit_on_sheet(tab, "ola", "Edit input", "2\n1 7\n")
  edit_on_sheet(tab, "ola", "Edit input", "2\n1 2\n")
  if is_solved_again { solve(tab, "3") }
  if is_edited_again { edit_on_sheet(tab, "ola", "Edit input", "2\n1 7\n") }
  press_on_sheet(tab, "ola", "Restore the original")
  expect exported(tab) == ["sum1a: 2 / 1 2 → {answer}"] and unconfirmed(tab) == warnings
}

test "restoring only blanks leaves the answer that has been given since" {
  set_time_limit(120s)
  tab = open_sums()
  paste_tests(tab, "=== ola\n2\n1  2\n--- answer\n4\n")
  edit_on_sheet(tab, "ola", "Edit input", "2\n1 2\n")
  solve(tab, "3", replaces: true)
  press_on_sheet(tab, "ola", "Restore the original")
  expect exported(tab) == ["sum1a: 2 / 1 2 → 3"] and unconfirmed(tab) == []
  tab.click("ola")
  tab.click("Edit input")
  expect tab.value("Text") == "2\n1  2\n"
}

test "an answer that the layout has made stale gives way to the first, until that's undone" {
  set_time_limit(120s)
  tab = open_sums()
  paste_tests(tab, "=== ola\n2\n1  02\n--- answer\n4\n")
  edit_on_sheet(tab, "ola", "Edit input", "2\n1 02\n")
  solve(tab, "3", replaces: true)
  tab.reload()
  settle()
  set_layout(tab, "n\nword(a)[n]")
  press_on_sheet(tab, "ola", "Restore the original")
  expect exported(tab) == ["sum1a: 2 / 1 02 → 4"]
  tab.click("Undo")
  set_layout(tab, "n\na[n]")
  expect exported(tab) == ["sum1a: 2 / 1 2 → 3"] and unconfirmed(tab) == []
}

test "undoing a restore doesn't wipe out an answer or a name that has been given since" {
  set_time_limit(120s)
  tab = open_roads()
  tab.click("Review antek-square")
  tab.click("Approve: Change m from 5 to 4")
  settle()
  tab.click("Restore the original")
  tab.type("Name", "kwadrat")
  undo(tab)
  expect tab.is_visible(stale_note) and tab.attribute(css("dialog"), "aria-label") == "Test kwadrat"

  tab.click("Restore the original")
  settle()
  save(tab, "Edit answer", "777")
  undo(tab)
  expect tab.has_text(css("[aria-label='Expected answer'] .listing"), "777")
  expect tab.is_visible("That can’t be undone, as the test has changed since.")
}

test "undoing a restore leaves a move that has been made since" {
  set_time_limit(120s)
  tab = open_sums()
  paste_tests(tab, "=== ola\n2\n1 2\n--- answer\n3\n")
  edit_on_sheet(tab, "ola", "Edit input", "2\n1 7\n")
  press_on_sheet(tab, "ola", "Restore the original")
  press_on_sheet(tab, "ola", "Move to subtask 2")
  undo(tab)
  expect tab.texts(css(".tile .badge")) == ["Stale answer"] and exported(tab) == ["sum2a: 2 / 1 7"]
}
