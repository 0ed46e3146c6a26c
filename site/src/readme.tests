import test_tabs { css }
import ./helpers { download, open_blank, paste_tests, settle }

with test_tabs

const pasted = """
  === ola
  2
  1   +2
  --- answer
  3
  === jan
  4
  5 6 7
  --- answer
  18
  """

test "the README's example runs as it's shown" {
  set_time_limit(120s)
  tab = open_blank()
  expect tab.value("Layout") == "n\na[n]"
  tab.type("Code", "sum")
  tab.type("General limits", "1 <= n <= 3")
  tab.type("Limits of subtask 1", "n <= 2")
  tab.type("Points for subtask 1", "40")
  tab.click("Add a subtask")
  tab.type("Points for subtask 2", "60")

  paste_tests(tab, pasted)
  expect tab.is_visible("Added 2 tests and 2 answers.")
  expect tab.texts(css(".tile :is(.file, .name)")) == ["sum1a", "ola"]

  tab.click("Review jan")
  tab.click("Approve: Change n from 4 to 3")
  settle()
  tab.click("It’s still right")
  tab.click("Close")
  settle()

  expect download(tab, "sum.zip").map((path, contents) => (copy path, copy contents)) == [
    ("sum/config.yml", "title: \"\"\nscores:\n  1: 40\n  2: 60\n"),
    ("sum/report.txt", "Exported\nsum1a: ola\nsum2a: jan; Change n from 4 to 3\n\nLeft out\n"),
    ("sum/in/sum1a.in", "2\n1 2\n"),
    ("sum/out/sum1a.out", "3\n"),
    ("sum/in/sum2a.in", "3\n5 6 7\n"),
    ("sum/out/sum2a.out", "18\n"),
  ]
}
