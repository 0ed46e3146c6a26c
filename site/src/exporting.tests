import test_tabs { BrowserTab, css }
import ./helpers {
  download, edit_on_sheet, exported, open_blank, open_roads, paste_tests, press_on_sheet,
  set_layout, settle,
}

with test_tabs

test "the package has the sorted tests, tidied, and nothing that's unapproved" {
  files = download(open_roads(), "dro.zip")
  names = ["1a", "1b", "1c", "1d", "2a", "2b", "3a", "3b", "4a", "4b"]
  expect files.keys().filter(path => path.ends_with(".in"))
    == names.map(name => "dro/in/dro{name}.in")
  expect files.get("dro/in/dro1b.in") == "5 6\n1 2 3\n2 3 1\n3 1 7\n3 4 2\n4 5 2\n5 3 9\n"
  expect files.get("dro/out/dro2b.out") == "998999999999999999001\n"
  expect files.get("dro/config.yml")
    == "title: \"Roads of Bajtocja\"\nscores:\n  1: 15\n  2: 20\n  3: 25\n  4: 40\n"
}

test "an approved repair is exported without its stale answer, and the dialog says so" {
  tab = open_roads()
  press_on_sheet(tab, "Review lena-kite", "Approve: Add 1 to every vertex")
  tab.click("Export")
  expect tab.is_visible("Export 11 tests") and tab.is_visible("dro1a dro1b dro1c dro1d dro1e")
  expect tab.texts(css(".warnings li")) == [
    "4 tests are left out.",
    "1 duplicate has a different answer from the copy that’s kept.",
    "1 stale answer is left out.",
    "10 exported answers are unconfirmed.",
    "2 limits aren’t reached by any test.",
    "Leading zeros were dropped in kuba-bowtie. In the layout, word(…) keeps them.",
  ]

  tab.click("Cancel")
  files = download(tab, "dro.zip")
  expect files.get("dro/in/dro1e.in") == "6 6\n1 2 2\n2 3 2\n3 1 2\n3 4 5\n4 5 1\n4 6 4\n"
  expect files.has("dro/out/dro1d.out") and not files.has("dro/out/dro1e.out")
}

test "very large integers keep every digit, from the paste through a reload to the package" {
  huge = "1234567890".repeat(700)
  tab = open_blank()
  tab.type("General limits", "distinct a")
  paste_tests(tab, "3\n9007199254740993  9007199254740992 -00{huge}\n--- answer\n{huge}\n")
  tab.reload()
  settle()
  files = download(tab, "task.zip")
  expect files.get("task/in/task1a.in") == "3\n9007199254740993 9007199254740992 -{huge}\n"
  expect files.get("task/out/task1a.out") == "{huge}\n"
}

test "nothing can be exported by limits that are out of date, or with no tests" {
  tab = open_roads()
  expect tab.is_enabled("Export")
  tab.type("Limits of subtask 1", "n <=")
  settle()
  expect tab.is_disabled("Export")
  tab.type("Limits of subtask 1", "n <= 2")
  settle()
  expect download(tab, "dro.zip").keys().count(path => path.contains("in/dro1")) == 1
  tab.type("General limits", "n < 0")
  settle()
  expect tab.is_disabled("Export")
}

test "empty subtasks, missing answers, moved line breaks and odd points are pointed out" {
  tab = open_blank()
  paste_tests(tab, "1 5")
  tab.click("Add a subtask")
  tab.type("Points for subtask 2", "5")
  tab.press("enter")
  settle()
  tab.click("Export")
  expect tab.texts(css(".warnings li")) == [
    "1 test has no answer.",
    "1 subtask has no tests.",
    "Line breaks were moved in test. Check that the values are read as was meant.",
    "The points add up to 105, and not to 100.",
  ]
}

const mailed_answer = "1\u{a0}2 \r\n\r\n  007\t0.50"

// Its second line is empty, and its third still begins with two spaces.
const tidied_answer = "1 2 /  /   007 0.50"

fn drop_answered(tab: BrowserTab, answer: Str) {
  tab.add_file("ola.in", "text/plain", "2\n1 2\n")
  tab.add_file("ola.out", "text/plain", answer)
  tab.drop_files(css("main"), ["ola.in", "ola.out"])
  settle()
}

type Way = file | paste | editor

test "an answer's blanks are tidied, however it was given" {
  set_time_limit(120s)
  tab = open_blank()
  match each(Way.file, Way.paste, Way.editor) {
    :file => drop_answered(tab, mailed_answer)
    :paste => paste_tests(tab, "2\n1 2\n--- answer\n{mailed_answer}")
    :editor => {
      paste_tests(tab, "=== ola\n2\n1 2\n")
      edit_on_sheet(tab, "ola", "Edit answer", mailed_answer)
    }
  }

  expect exported(tab, code: "task") == ["task1a: 2 / 1 2 → {tidied_answer}"]
}

test "a stale answer isn't exported, tidied or not, until the coach vouches for it" {
  set_time_limit(120s)
  tab = open_blank()
  drop_answered(tab, mailed_answer)
  edit_on_sheet(tab, "ola", "Edit input", "2\n1 3\n")
  expect exported(tab, code: "task") == ["task1a: 2 / 1 3"]
  press_on_sheet(tab, "Review ola", "It’s still right")
  expect exported(tab, code: "task") == ["task1a: 2 / 1 3 → {tidied_answer}"]
}

test "an answer that's a drawing is exported byte for byte" {
  set_time_limit(120s)
  tab = open_blank()
  drop_answered(tab, "YES\n #  #\n\n")
  expect download(tab, "task.zip").get("task/out/task1a.out") == "YES\n #  #\n\n"
}

test "a test that loses leading zeros is named before the export, until the layout keeps them" {
  set_time_limit(120s)
  tab = open_blank()
  tab.type("Layout", "n\nn lines: s")
  paste_tests(tab, "=== ola\n2\n0011\n1100\n--- answer\n4\n=== jan\n2\n+5\n0\n")
  tab.click("Export")
  expect tab.texts(css(".warnings li")) == [
    "1 test has no answer.",
    "1 exported answer is unconfirmed.",
    "Leading zeros were dropped in ola. In the layout, word(…) keeps them.",
  ]

  tab.click("Cancel")
  files = download(tab, "task.zip")
  expect files.get("task/in/task1a.in") == "2\n11\n1100\n"
  expect files.get("task/out/task1a.out") == "4\n"

  set_layout(tab, "n\nn lines: word(s)")
  tab.click("Export")
  expect tab.texts(css(".warnings li"))
    == ["1 test has no answer.", "1 exported answer is unconfirmed."]
  tab.click("Cancel")
  expect download(tab, "task.zip").get("task/in/task1a.in") == "2\n0011\n1100\n"
}
