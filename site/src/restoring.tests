import test_tabs { BrowserTab, css }
import ./helpers { apply, exported, give, open_saved, paste_tests, save, settle, unconfirmed }

with test_tabs

const one_unconfirmed: List<Text> = ["1 exported answer is unconfirmed."]

// Opens the sheet of the only test, which is listed for review too if its answer is stale.
fn open_sheet(tab: BrowserTab) { tab.click(css(".tile .name")) }

fn retype(tab: BrowserTab, input: Str) {
  open_sheet(tab)
  save(tab, "Edit input", input)
  tab.click("Close")
}

fn solve(tab: BrowserTab, output: Str, is_ticked: Bool = false) {
  give(tab, [("a.in", "2\n1 2\n"), ("a.out", output)])
  if is_ticked { tab.click("Replace the answer of ola") }
  apply(tab)
}

fn restore(tab: BrowserTab) {
  open_sheet(tab)
  tab.click("Restore the original")
  tab.click("Close")
  settle()
}

test "the first answer isn't restored as confirmed once the solution has given another" {
  set_time_limit(120s)
  (is_solved_again, is_edited_again, answer, warnings) = each(
    (true, false, 3, List<Text>()),
    (true, true, 4, one_unconfirmed),
    (false, false, 4, List<Text>()),
  )

  tab = open_saved([])
  paste_tests(tab, "=== ola\n2\n1 2\n")
  solve(tab, "4")
  retype(tab, "2\n1 7\n")
  retype(tab, "2\n1 2\n")
  if is_solved_again { solve(tab, "3") }
  if is_edited_again { retype(tab, "2\n1 7\n") }
  restore(tab)
  expect exported(tab) == ["sum1a 2/1 2/{answer}/"] and unconfirmed(tab) == warnings
}

test "restoring only blanks leaves the answer that has been given since" {
  set_time_limit(120s)
  tab = open_saved([])
  paste_tests(tab, "=== ola\n2\n1  2\n--- answer\n4\n")
  retype(tab, "2\n1 2\n")
  solve(tab, "3", is_ticked: true)
  restore(tab)
  expect exported(tab) == ["sum1a 2/1 2/3/"] and unconfirmed(tab) == []
  open_sheet(tab)
  tab.click("Edit input")
  expect tab.value("Text") == "2\n1  2\n"
}

test "an answer that the layout has made stale gives way to the first, until that's undone" {
  set_time_limit(120s)
  tab = open_saved([])
  paste_tests(tab, "=== ola\n2\n1  02\n--- answer\n4\n")
  retype(tab, "2\n1 02\n")
  solve(tab, "3", is_ticked: true)
  tab.reload()
  settle()
  tab.type("Layout", "n\nword(a)[n]")
  settle()
  restore(tab)
  expect exported(tab) == ["sum1a 2/1 02/4/"]
  tab.click("Undo")
  tab.type("Layout", "n\na[n]")
  settle()
  expect exported(tab) == ["sum1a 2/1 2/3/"] and unconfirmed(tab) == []
}

test "an original isn't confirmed if an earlier version saved it beside a later pair's answer" {
  set_time_limit(120s)
  solved = `"input":"2 1 2","backing":{"worked_out_for":"as_typed","confirmed_for":["as_typed"]}`
  first = `{"answer":{"fresh":"4"},` + solved + "}"
  tab = open_saved([
    `{"id":1,"name":"ola","answer":{"fresh":"3"},"original":` + first + ",{solved}}",
  ])
  expect unconfirmed(tab) == []
  retype(tab, "2\n1 7\n")
  restore(tab)
  expect exported(tab) == ["sum1a 2/1 2/4/"] and unconfirmed(tab) == one_unconfirmed
}
