import test_tabs { css }
import ./helpers {
  edit_on_sheet, exported, names_in, open_blank, open_page, open_roads, open_sums, paste_tests,
  press_on_sheet, save, settle, stale_note, undo,
}

with test_tabs

test "an edit makes the answer stale only if it changes a value, and a new answer is fresh" {
  tab = open_roads()
  tab.click("Review basia-too-far")
  save(tab, "Edit input", "3 2 1 2 5 2 3 1000000000000000001")
  expect not tab.is_visible(stale_note)
  save(tab, "Edit input", "3 2 1 2 5 2 3 6")
  expect tab.is_visible(stale_note)
  save(tab, "Edit answer", "11")
  expect tab.is_visible("Will be exported as dro1e, with its answer.")
    and not tab.is_visible(stale_note)
}

test "the coach can vouch for a stale answer, or go back to the original" {
  tab = open_roads()
  tab.click("Review antek-square")
  tab.click("Approve: Change m from 5 to 4")
  settle()
  expect tab.is_visible("Changed since it came: Change m from 5 to 4.")
  tab.click("It’s still right")
  settle()
  expect tab.is_visible("Will be exported as dro1e, with its answer.")
  tab.click("Restore the original")
  settle()
  expect tab.is_visible("Approve: Change m from 5 to 4") and not tab.is_visible(stale_note)
  undo(tab)
  expect tab.is_visible("Will be exported as dro1e, with its answer.")
}

test "Escape doesn't lose typing, and Cancel doesn't save it" {
  tab = open_roads()
  tab.click("ola-triangle")
  tab.click("Edit input")
  tab.type("Text", "nonsense")
  tab.press("escape")
  expect tab.value("Text") == "nonsense"
  tab.click("Cancel")
  settle()
  expect tab.texts(css(".remark .badge")) == ["Sorted"]
  tab.click("Edit input")
  expect tab.value("Text").starts_with("3 3") and tab.is_disabled("Save")
}

test "nor does pressing Escape again and again" {
  tab = open_roads()
  tab.click("ola-triangle")
  tab.click(each("Edit input", "Edit answer"))
  tab.type("Text", "nonsense")
  for _ in 0..8 { tab.press("escape") }
  expect tab.value("Text") == "nonsense"
  tab.click("Cancel")
  tab.click("Edit input")
  tab.press("escape")
  expect not tab.is_visible("Save") and tab.is_visible("Edit input")
}

test "the browser asks before a reload, just when there's an edit or a paste to lose" {
  set_time_limit(120s)
  tab = open_roads()
  tab.click("ola-triangle")
  tab.click("Edit input")
  tab.reload()
  settle()
  expect tab.browser_messages() == []

  tab.click("ola-triangle")
  tab.click("Edit input")
  tab.type("Text", "nonsense")
  tab.reload()
  settle()
  expect tab.browser_messages() == ["Leave site?"]

  tab.click("Add tests")
  tab.type("Tests to add", "1 5")
  tab.press("escape")
  tab.reload()
  expect tab.browser_messages() == ["Leave site?", "Leave site?"]
}

test "a test can be renamed, even if Escape follows, but not to nothing" {
  tab = open_roads()
  tab.click("iga-star")
  tab.type("Name", " gwiazda ")
  tab.press("escape")
  settle()
  tab.click("gwiazda")
  tab.type("Name", " ")
  tab.click("Close")
  settle()
  expect names_in(tab, 3) == ["gwiazda", "piotr-binary"]
}

test "in a long test that can't be read, the line at fault is in view" {
  tab = open_blank()
  paste_tests(tab, "=== long\n9001\n" + "7\n".repeat(9000) + "oops\n")
  tab.click("Review long")
  expect tab.is_visible("Line 9002: a has to be an integer, but is “oops”.")
  expect tab.has_text(css("[aria-label=Input] .listing"), "oops")
}

test "an answer that's typed while another tab changes the input is kept, but stale" {
  set_time_limit(120s)
  (tab, other) = (open_roads(), open_page())
  for it in [tab, other] { it.click("ola-triangle") }
  tab.click("Edit answer")
  tab.type("Text", "99")
  save(other, "Edit input", "2 1\n1 2 7")
  tab.click("Save")
  settle()
  expect tab.is_visible(stale_note)
  expect tab.has_text(css("[aria-label='Expected answer'] .listing"), "99")
}

// Large tests hold the board up for a while. Here a mistake that another tab makes does.
test "while the board is behind, a test's sheet has its input and answer as they're saved" {
  set_time_limit(120s)
  (tab, other) = (open_roads(), open_page())
  tab.click("Review antek-square")
  other.type("General limits", "n <=")
  settle()
  save(tab, "Edit input", "2 1\n1 2 777")
  expect tab.has_text(css("[aria-label=Input] .listing"), "777") and tab.is_visible(stale_note)
  expect tab.count(css(".suggestion")) == 0 and tab.texts(css(".remark")) == ["Not checked yet."]
  tab.click("Edit input")
  expect tab.value("Text") == "2 1\n1 2 777"
  tab.click("Cancel")
  save(tab, "Edit answer", "777")
  other.type("General limits", "")
  settle()
  expect tab.is_visible("Will be exported as dro1e, with its answer.")
}

test "the line at fault is in view even below a very long one" {
  tab = open_blank()
  tab.type("Layout", "n\na[n]\nk")
  paste_tests(tab, "=== long\n9000\n" + "7 ".repeat(9000) + "\noops\n")
  tab.click("Review long")
  expect tab.has_text(css("[aria-label=Input] .listing"), "oops")
}

// Another layout may read 007 as a word.
test "dropping leading zeros by hand makes the answer stale, though the same input is exported" {
  set_time_limit(120s)
  tab = open_sums()
  paste_tests(tab, "=== ola\n2\n007 2\n--- answer\n9\n")
  expect exported(tab) == ["sum1a: 2 / 7 2 → 9"]
  edit_on_sheet(tab, "ola", "Edit input", "2\n7 2\n")
  expect tab.texts(css(".tile .badge")) == ["Stale answer"] and exported(tab) == ["sum1a: 2 / 7 2"]
  press_on_sheet(tab, "ola", "Restore the original")
  expect exported(tab) == ["sum1a: 2 / 7 2 → 9"]
}
