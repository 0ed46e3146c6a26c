import test_tabs { BrowserTab, css }
import ./helpers { download, names_in, open_blank, open_roads, paste_tests, save, settle }

with test_tabs

const inputs: List<(Text, Text)> = [
  ("sum1a.in", "2\n1 2\n"), ("sum2a.in", "3\n1 2 3\n"),
  ("sum1b.in", "1\n5\n"), ("sum1c.in", "2\n7 8\n"),
]

const outputs: List<(Text, Text)> = [
  ("sum1a.out", "3\n"), ("sum2a.out", "6 \r\n"), ("sum1b.out", "5\n"), ("sum1c.out", "15\n"),
]

fn open_sums() -> BrowserTab {
  tab = open_blank()
  tab.type("Code", "sum")
  tab.type("Limits of subtask 1", "n <= 2")
  tab.click("Add a subtask")
  tab
}

fn open_four_tests() -> BrowserTab {
  tab = open_sums()
  paste_tests(
    tab,
    "=== ola\n2\n1 2\n=== jan\n3\n1 2 3\n--- answer\n6\n=== ewa\n1\n5\n--- answer\n4\n"
      + "=== kuba\n3\n7 8\n--- answer\n99\n",
  )

  tab.click("Review kuba")
  tab.click("Approve: Change n from 3 to 2")
  tab.click("Close")
  settle()
  tab
}

fn drop(tab: BrowserTab, files: [(Text, Text)]) {
  for (name, contents) in files { tab.add_file(name, "text/plain", contents) }
  tab.drop_files(css("dialog form"), files.map(file => file.0[..]))
  settle()
}

fn give(tab: BrowserTab, files: [(Text, Text)]) {
  tab.click("Add answers")
  drop(tab, files)
}

fn apply(tab: BrowserTab) {
  tab.click("Apply")
  settle()
}

fn change(tab: BrowserTab, name: Str, button: Str, text: Str) {
  tab.click(name)
  save(tab, button, text)
  tab.click("Close")
}

// The names of those that get an answer, agree, disagree and are unmatched.
fn groups(tab: BrowserTab) -> List<Text> {
  [
    "[aria-label^=Gets] li", "[aria-label=Agrees] li",
    "[aria-label=Disagrees] strong", "[aria-label=Unmatched] li",
  ].map(selector => tab.texts(css(selector)).join(" "))
}

fn unused(tab: BrowserTab) -> List<Text> { tab.texts(css("[aria-label='Not used'] li")) }

// As All tests has them.
fn standings(tab: BrowserTab) -> List<Text> {
  tab.click("All tests")
  found = tab.texts(css("tbody td:nth-child(6)"))
  tab.click("By subtask")
  found
}

fn exported_answers(tab: BrowserTab) -> Text {
  files = download(tab, "sum.zip").filter((path, _) => path.ends_with(".out"))
  files.map((path, answer) => "{path[11..13]}={answer.trim()}").join(" ")
}

fn unconfirmed(tab: BrowserTab) -> List<Text> {
  tab.click("Export")
  found = tab.texts(css(".warnings li")).filter(it => it.contains("unconfirmed"))
  tab.click("Cancel")
  found
}

test "the dialog shows what each test would get, and Cancel changes nothing" {
  set_time_limit(120s)
  tab = open_four_tests()
  give(tab, inputs)
  expect unused(tab).size == 4 and tab.is_disabled("Apply")
  drop(tab, outputs)
  expect groups(tab) == ["ola kuba", "jan", "ewa", ""] and unused(tab) == []
  expect tab.texts(css(".place samp")) == ["4", "5"]
  expect not tab.is_checked("Replace the answer of ewa") and not tab.is_checked("Replace all")
  tab.click("Replace the answer of ewa")
  tab.click("Cancel")
  settle()
  expect standings(tab) == ["Missing", "Given", "Given", "Stale"]
  expect exported_answers(tab) == "2a=6 1b=4"
  give(tab, outputs)
  expect unused(tab).size == 4
  drop(tab, inputs)
  expect not tab.is_checked("Replace the answer of ewa")
}

test "an answer that disagrees is replaced only if it's ticked, and that's saved" {
  set_time_limit(120s)
  (tab, is_ticked) = (open_four_tests(), each(false, true))
  give(tab, inputs + outputs)
  if is_ticked { tab.click("Replace the answer of ewa") }
  apply(tab)
  for _ in 0..2 {
    expect exported_answers(tab) == "1a=3 2a=6 1b={if is_ticked { 5 } else { 4 }} 1c=15"
    expect unconfirmed(tab) == if is_ticked { [] } else { ["1 exported answer is unconfirmed."] }
    expect standings(tab)
      == ["Confirmed", "Confirmed", if is_ticked { "Confirmed" } else { "Given" }, "Confirmed"]
    expect names_in(tab, 1) == ["ola", "ewa", "kuba"] and names_in(tab, 2) == ["jan"]
    tab.reload()
    settle()
  }
}

test "Undo puts back each answer and its confirmation, except where the test has changed" {
  set_time_limit(120s)
  tab = open_four_tests()
  give(tab, inputs + outputs)
  tab.click("Replace all")
  apply(tab)
  change(tab, "ola", "Edit answer", "9")
  tab.click("Undo")
  settle()
  expect tab.is_visible("Undone, except for 1 test that has changed since.")
  expect standings(tab) == ["Given", "Given", "Given", "Stale"]
  expect exported_answers(tab) == "1a=9 2a=6 1b=4"
  tab.click("Review kuba")
  expect tab.has_text(css("[aria-label='Expected answer'] .listing"), "99")
}
