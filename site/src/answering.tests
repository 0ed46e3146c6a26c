import test_tabs { BrowserTab, css }
import ./helpers {
  apply, drop, edit_on_sheet, exported, give, names_in, open_page, open_sums, pair, paste_tests,
  press_on_sheet, remove_test, save, set_layout, settle, unconfirmed, undo,
}

with test_tabs

const inputs: List<(Text, Text)> = [
  ("sum1a.in", "2\n1 2\n"), ("sum2a.in", "3\n1 2 3\n"),
  ("sum1b.in", "1\n5\n"), ("sum1c.in", "2\n7 8\n"),
]

const outputs: List<(Text, Text)> = [
  ("sum1a.out", "3\n"), ("sum2a.out", "6 \r\n"), ("sum1b.out", "5\n"), ("sum1c.out", "15\n"),
]

fn open_four_tests() -> BrowserTab {
  tab = open_sums()
  paste_tests(
    tab,
    "=== ola\n2\n1 2\n=== jan\n3\n1 2 3\n--- answer\n6\n=== ewa\n1\n5\n--- answer\n4\n"
      + "=== kuba\n3\n7 8\n--- answer\n99\n",
  )

  press_on_sheet(tab, "Review kuba", "Approve: Change n from 3 to 2")
  tab
}

// The names of those that get an answer, agree, disagree and are unmatched.
fn groups(tab: BrowserTab) -> List<Text> {
  [
    "[aria-label^=Gets] li", "[aria-label=Agrees] li",
    "[aria-label=Disagrees] strong", "[aria-label=Unmatched] li",
  ].map(selector => tab.texts(css(selector)).join(" "))
}

// Each reason, and then its files.
fn unused(tab: BrowserTab) -> List<Text> { tab.texts(css("[aria-label='Not used'] :is(p, li)")) }

const no_output = "There’s no output of the same name."
const no_input = "There’s no input of the same name."
const no_test = "No test would be exported with the words of this input."

fn listed(reason: Str, files: [(Text, Text)]) -> List<Text> {
  [Text(reason)] + files.map(file => copy file.0)
}

// As All tests has them.
fn standings(tab: BrowserTab) -> List<Text> {
  tab.click("All tests")
  found = tab.texts(css("tbody td:nth-child(6)"))
  tab.click("By subtask")
  found
}

test "the dialog shows what each test would get, and Cancel changes nothing" {
  set_time_limit(120s)
  tab = open_four_tests()
  give(tab, inputs)
  expect unused(tab) == listed(no_output, inputs) and tab.is_disabled("Apply")
  drop(tab, outputs)
  expect groups(tab) == ["ola kuba", "jan", "ewa", ""] and unused(tab) == []
  expect tab.texts(css(".place samp")) == ["4", "5"]
  expect not tab.is_checked("Replace the answer of ewa") and not tab.is_checked("Replace all")
  tab.click("Replace the answer of ewa")
  tab.click("Cancel")
  settle()
  expect standings(tab) == ["Missing", "Given", "Given", "Stale"]
  expect exported(tab)
    == ["sum1a: 2 / 1 2", "sum1b: 1 / 5 → 4", "sum1c: 2 / 7 8", "sum2a: 3 / 1 2 3 → 6"]
  give(tab, outputs)
  expect unused(tab) == listed(no_input, outputs)
  drop(tab, inputs)
  expect not tab.is_checked("Replace the answer of ewa")
}

test "an answer that disagrees is replaced only if it's ticked, and that's saved" {
  set_time_limit(120s)
  (tab, (replaces, kept)) = (open_four_tests(), each((false, 4), (true, 5)))
  give(tab, inputs + outputs)
  if replaces { tab.click("Replace the answer of ewa") }
  apply(tab)
  for _ in 0..2 {
    expect exported(tab) == [
      "sum1a: 2 / 1 2 → 3",
      "sum1b: 1 / 5 → {kept}",
      "sum1c: 2 / 7 8 → 15",
      "sum2a: 3 / 1 2 3 → 6",
    ]
    expect unconfirmed(tab) == if replaces { [] } else { ["1 exported answer is unconfirmed."] }
    expect standings(tab)
      == ["Confirmed", "Confirmed", if replaces { "Confirmed" } else { "Given" }, "Confirmed"]
    expect names_in(tab, 1) == ["ola", "ewa", "kuba"] and names_in(tab, 2) == ["jan"]
    tab.reload()
    settle()
  }
}

test "Undo puts back each answer and its confirmation, except where the test has changed" {
  set_time_limit(120s)
  tab = open_four_tests()
  give(tab, inputs + outputs)
  tab.click("Replace all")
  apply(tab)
  edit_on_sheet(tab, "ola", "Edit answer", "9")
  undo(tab)
  expect tab.is_visible("Undone, except for 1 test that has changed since.")
  expect standings(tab) == ["Given", "Given", "Given", "Stale"]
  expect exported(tab)
    == ["sum1a: 2 / 1 2 → 9", "sum1b: 1 / 5 → 4", "sum1c: 2 / 7 8", "sum2a: 3 / 1 2 3 → 6"]
  tab.click("Review kuba")
  expect tab.has_text(css("[aria-label='Expected answer'] .listing"), "99")
}

test "a pair finds its test after the exported names have shifted" {
  set_time_limit(120s)
  tab = open_four_tests()
  remove_test(tab, "ola")
  edit_on_sheet(tab, "ewa", "Edit input", "1\n6")
  give(tab, inputs + outputs)
  expect groups(tab) == ["kuba", "jan", "", "ewa"]
  expect unused(tab) == [no_test, "sum1a.in, sum1a.out", "sum1b.in, sum1b.out"]
  apply(tab)
  expect exported(tab) == ["sum1a: 1 / 6", "sum1b: 2 / 7 8 → 15", "sum2a: 3 / 1 2 3 → 6"]
}

test "the files that can't be used are listed with the reason, and don't hold up the rest" {
  set_time_limit(120s)
  tab = open_four_tests()
  give(tab, pair("c", "2\n1 2", "") + pair("d", "1\n5", "5") + pair("e", "1\n5", "6"))
  drop(tab, pair("f", "2\n7 8", "15") + pair("g", "3\n1 2 3", "6"))
  drop(tab, [("a.out", "1"), ("b.in", "1\n1"), ("f.out", "16")])
  drop(tab, pair("g", "3\n1 2 3", "6"))
  tab.add_file("h.zip", "application/zip", [0xff, 0xfe])
  tab.type(css("dialog input[type=file]"), "h.zip")
  settle()
  expect groups(tab) == ["", "jan", "", "ola ewa kuba"]
  expect unused(tab) == [
    "It can’t be read as UTF-8 text.",
    "h.zip",
    no_input,
    "a.out",
    no_output,
    "b.in",
    "The name was given twice, with different contents.",
    "f.in, f.out",
    "The output is blank.",
    "c.in, c.out",
    "Another pair has the same input, and an output that disagrees.",
    "d.in, d.out",
    "e.in, e.out",
  ]

  apply(tab)
  expect standings(tab) == ["Missing", "Confirmed", "Given", "Stale"]
}

const other_words = "Stale: this layout exports the input with other words than the solution read."

fn open_solved_bits(answer: Str) -> BrowserTab {
  tab = open_sums()
  set_layout(tab, "n\nn lines: s")
  paste_tests(tab, "=== ola\n2\n0011\n1100\n--- answer\n{answer}")
  give(tab, pair("a", "2\n0011\n1100", "1111") + pair("b", "2\n11\n1100", "1111"))
  expect unused(tab) == [no_test, "a.in, a.out"]
  apply(tab)
  tab
}

test "beside other words the solution's answer is stale, and one that agreed is unconfirmed" {
  set_time_limit(120s)
  (own, standing, with_zeros) = each(
    ("", "Stale", "sum1a: 2 / 0011 / 1100"),
    ("1111", "Given", "sum1a: 2 / 0011 / 1100 → 1111"),
  )

  tab = open_solved_bits(own)
  set_layout(tab, "n\nn lines: word(s)")
  expect standings(tab) == [standing] and exported(tab) == [with_zeros]
  set_layout(tab, "n\nn lines: s")
  expect standings(tab) == ["Confirmed"] and exported(tab) == ["sum1a: 2 / 11 / 1100 → 1111"]
}

test "the coach can vouch for an answer that the layout has made stale, or give it again" {
  set_time_limit(120s)
  tab = open_solved_bits("")
  set_layout(tab, "n\nn lines: word(s)")
  expect tab.texts(css(".attention .badge, .tile .badge")) == ["Stale answer", "Stale answer"]
  tab.click("Review ola")
  expect tab.is_visible(other_words)
  if each(true, false) { tab.click("It’s still right") } else { save(tab, "Edit answer", "1111 ") }
  settle()
  expect tab.is_visible("Not confirmed by the solution.") and not tab.is_visible(other_words)
  tab.click("Close")
  expect exported(tab) == ["sum1a: 2 / 0011 / 1100 → 1111"]
}

test "an answer stays confirmed through an edit of blanks, and through nothing else" {
  set_time_limit(120s)
  tab = open_four_tests()
  give(tab, inputs + outputs)
  tab.click("Replace the answer of ewa")
  apply(tab)
  tab.click("jan")
  save(tab, "Edit input", "3\n1  2 3\n")
  expect tab.is_visible("Confirmed by the solution.")
  tab.click("Close")
  tab.click("ola")
  save(tab, "Edit input", "2\n1 3\n")
  tab.click("It’s still right")
  tab.click("Close")
  edit_on_sheet(tab, "kuba", "Edit answer", "16")
  give(tab, pair("a", "1\n5", "7"))
  apply(tab)
  expect tab.count(css(".toast button", text: "Undo")) == 1
  expect exported(tab)
    == ["sum1a: 2 / 1 3 → 3", "sum1b: 1 / 5 → 5", "sum1c: 2 / 7 8 → 16", "sum2a: 3 / 1 2 3 → 6"]
  expect unconfirmed(tab) == ["3 exported answers are unconfirmed."]
  expect standings(tab) == ["Given", "Confirmed", "Given", "Given"]
}

test "the dialog follows what another tab does to a test" {
  set_time_limit(120s)
  (tab, other) = (open_four_tests(), open_page())
  (button, text, shown, first) = each(
    ("Edit input", "2\n1 3", ["kuba", "jan", "ewa", "ola"], "sum1a: 2 / 1 3"),
    ("Edit answer", "8", ["kuba", "jan", "ola ewa", ""], "sum1a: 2 / 1 2 → 8"),
  )

  give(tab, inputs + outputs)
  edit_on_sheet(other, "ola", button, text)
  settle()
  expect groups(tab).join("/") == shown.join("/")
  apply(tab)
  expect exported(tab) == [first, "sum1b: 1 / 5 → 4", "sum1c: 2 / 7 8 → 15", "sum2a: 3 / 1 2 3 → 6"]
}

test "a tick outlasts more files, but not another tab's change to the answer that it was for" {
  set_time_limit(120s)
  (tab, other) = (open_four_tests(), open_page())
  give(tab, pair("a", "1\n5", "5"))
  tab.click("Replace the answer of ewa")
  drop(tab, inputs + outputs)
  expect tab.is_checked("Replace the answer of ewa")
  edit_on_sheet(other, "ewa", "Edit answer", "8")
  settle()
  expect tab.texts(css(".place samp")) == ["8", "5"]
  expect not tab.is_checked("Replace the answer of ewa")
  apply(tab)
  expect exported(tab)
    == ["sum1a: 2 / 1 2 → 3", "sum1b: 1 / 5 → 8", "sum1c: 2 / 7 8 → 15", "sum2a: 3 / 1 2 3 → 6"]
}

test "nothing can be applied while the description has a mistake" {
  set_time_limit(120s)
  (tab, other) = (open_four_tests(), open_page())
  give(tab, inputs + outputs)
  set_layout(other, "n\na[")
  expect tab.is_disabled("Apply")
  expect tab.is_visible("No test can be matched until the task’s description can be understood.")
  set_layout(other, "n\na[n]")
  expect tab.is_enabled("Apply")
}

test "all that disagree are ticked at once, and the dialog fits a phone" {
  set_time_limit(120s)
  tab = open_four_tests()
  tab.resize(360, 740)
  give(tab, pair("a", "1\n5", "4 5") + pair("b", "3\n1 2 3", "\n" + "6".repeat(500)))
  expect tab.texts(css(".place small"))[..2] == ["Its answer, line 1", "The solution’s, line 2"]
  expect tab.texts(css(".place samp"))[2..] == ["4 ends here", "4 5"]
  expect not tab.overflows_horizontally(css("dialog"))
    and not tab.overflows_horizontally(css(".findings"))
  for replaces in [true, false] {
    tab.click("Replace all")
    for name in ["jan", "ewa"] {
      expect tab.is_checked("Replace the answer of {name}") == replaces
    }

    settle()
  }
}

test "on a phone, the offer of Undo doesn't cover the next Apply" {
  set_time_limit(120s)
  tab = open_four_tests()
  tab.resize(360, 740)
  for _ in 0..2 {
    give(tab, inputs + outputs)
    apply(tab)
    expect tab.is_visible("Applied the solution’s answers to 4 tests.")
  }
}

fn expect_buttons_in_view(tab: BrowserTab) {
  (dialog, toasts) = (tab.bounding_box(css("dialog")), tab.bounding_boxes(css(".toast")))
  for button in ["Choose .in and .out files", "Cancel", "Apply"] {
    box = tab.bounding_box(button)
    expect dialog.y <= box.y and box.y + box.height <= dialog.y + dialog.height
    expect dialog.x <= box.x and box.x + box.width <= dialog.x + dialog.width
    expect not toasts.any(toast => box.overlaps(toast))
  }
}

test "40 inputs get their reason once, and the buttons stay in view and clear of a toast" {
  set_time_limit(120s)
  (tab, (width, height)) = (open_sums(), each((1366, 768), (390, 800), (740, 360)))
  paste_tests(tab, "=== ola\n2\n1 2\n")
  tab.resize(width, height)
  give(tab, inputs + outputs)
  apply(tab)

  many = List.filled_by(40, at => ("a-test-with-a-long-name-{at}.in", "1\n{at}\n"))
  give(tab, many)
  expect unused(tab) == listed(no_output, many)
  dialog = tab.bounding_box(css("dialog"))
  expect dialog.y >= 0.0 and dialog.y + dialog.height <= F64(height)
  expect dialog.x >= 0.0 and dialog.x + dialog.width <= F64(width)
  expect_buttons_in_view(tab)

  // The end of the list can be scrolled to, and isn't under the buttons.
  tab.scroll_by(css(".scrolled"), 0.0, 5000.0)
  settle()
  last = tab.bounding_box(css("[aria-label=Unmatched] li"))
  expect last.y + last.height <= tab.bounding_box(css("dialog footer")).y
  expect_buttons_in_view(tab)
}

test "Undo leaves a name and a move that have been given since" {
  set_time_limit(120s)
  tab = open_sums()
  paste_tests(tab, "=== ola\n2\n1 2\n")
  give(tab, pair("a", "2\n1 2\n", "3\n"))
  apply(tab)
  press_on_sheet(tab, "ola", "Move to subtask 2")
  tab.click("ola")
  tab.type("Name", "iga")
  tab.click("Close")
  settle()
  expect exported(tab) == ["sum2a: 2 / 1 2 → 3"]
  undo(tab)
  expect names_in(tab, 2) == ["iga"] and exported(tab) == ["sum2a: 2 / 1 2"]
}
