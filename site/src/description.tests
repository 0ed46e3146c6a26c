import test_tabs { BrowserTab, css, wait }
import ./helpers {
  download, exported, names_in, open_blank, open_page, open_roads, open_sums, paste_tests,
  press_on_sheet, settle, undo,
}

with test_tabs

test "tightening a subtask moves the tests that no longer fit, and is remembered" {
  tab = open_roads()
  tab.type("Limits of subtask 1", "n <= 3")
  settle()
  expect names_in(tab, 1) == ["ola-triangle", "staś-far"]
  tab.reload()
  settle()
  expect tab.value("Limits of subtask 1") == "n <= 3"
  expect names_in(tab, 4) == ["kuba-bowtie", "zosia-cube", "hania-grid", "wojtek-wheel"]
}

test "a mistake is explained where it is, and pauses sorting until it's mended" {
  paused = "Sorting is paused until the task’s description can be understood."
  tab = open_roads()
  tab.type("General limits", "n <= 5\nk <= 9")
  settle()
  expect tab.texts(css(".mistake")) == ["Line 2: Nothing called k has been read."]
  expect tab.is_visible(paused)
  tab.type("General limits", "n <= 3")
  settle()
  expect not tab.is_visible(paused) and tab.count(css(".mistake")) == 0
  expect names_in(tab, 1) == ["ola-triangle", "staś-far", "basia-too-far"]
}

test "a removed subtask comes back in its place" {
  tab = open_roads()
  tab.click("Remove subtask 2")
  settle()
  expect names_in(tab, 2) == ["janek-chain", "iga-star", "piotr-binary"]
  expect tab.is_visible("80 points in all")
  undo(tab)
  expect names_in(tab, 2) == ["janek-chain", "marta-longest"]
  expect tab.value("Limits of subtask 2") == "path"
}

test "a new subtask can be named and scored, and says that it's empty" {
  tab = open_roads()
  tab.click("Add a subtask")
  tab.type("Name of subtask 5", "Bonus")
  tab.type("Points for subtask 5", "7")
  tab.type("Points for subtask 1", "-3")
  tab.type("Code", "Abc")
  settle()
  expect tab.is_visible("107 points in all") and tab.is_visible("7 points · 0 tests")
  expect tab.has_text(css("[aria-label='Subtask 5']"), "Bonus")
  expect tab.count(css(".vacant")) == 1
  expect tab.texts(css("[aria-label='Subtask 2'] .file")) == ["abc2a", "abc2b"]
}

test "two tabs edit one task" {
  set_time_limit(120s)
  first = open_roads()
  second = open_page()
  first.type("Limits of subtask 1", "n <= 2")
  second.type("Title", "Drogi")
  settle()
  expect second.value("Limits of subtask 1") == "n <= 2" and first.value("Title") == "Drogi"
  expect names_in(first, 1) == ["staś-far"] and names_in(second, 1) == ["staś-far"]
}

test "moving a subtask up gives it first pick of the tests" {
  tab = open_roads()
  tab.focus("Move One long road")
  for key in ["space", "up", "space"] { tab.press(key) }
  settle()
  expect tab.value("Name of subtask 1") == "One long road"
  expect names_in(tab, 1) == ["staś-far", "janek-chain", "marta-longest"]
}

// In a page test, a worker takes 10 ms for each test.
test "checking goes on from where it was if only the title changes, and holds back the export" {
  tab = open_roads()
  tab.type("Limits of subtask 1", "n < 3")
  wait(105ms)
  tab.type("Title", "Drogi")
  expect tab.is_visible("Checking, with 5 tests to go") and tab.is_disabled("Export")
  settle()
  expect tab.count(css(".working")) == 0 and tab.is_enabled("Export")
  expect names_in(tab, 1) == ["staś-far"]
}

// A field scrolls if the textarea inside it is taller than its frame.
fn scrolling_fields(tab: BrowserTab) -> List<Int> {
  frames = tab.bounding_boxes(css(".rules > :first-child"))
  areas = tab.bounding_boxes(css(".rules textarea"))
  expect frames.size == 6 and areas.size == 6
  List.filled_by(6, index => index).filter(index => areas[index].height > frames[index].height)
}

test "none of the example's layout and limit fields has a scrollbar" {
  tab = open_roads()
  tab.resize(1400, 900)
  expect scrolling_fields(tab) == []
}

test "no field scrolls down, however many lines it has and however wide the window" {
  set_time_limit(120s)
  tab = open_roads()
  for width in [1400, 390] {
    tab.resize(width, 900)
    for lines in [0, 1, 2, 3, 8] {
      for label in ["Layout", "General limits", "Limits of subtask 2"] {
        tab.type(label, List.filled(lines, Text("n")).join("\n"))
      }

      expect scrolling_fields(tab) == []
    }
  }
}

test "the guide says how to write “at least half”, and points from acyclic to forest" {
  tab = open_roads()
  tab.click("How to write this")
  (examples, meanings) = (tab.texts(css("dt")), tab.texts(css("dd")))
  guide = Map.of_pairs(List.filled_by(examples.size, at => (copy examples[at], copy meanings[at])))
  expect guide["2 * x >= n"].starts_with("At least half.")
  expect guide["acyclic"].ends_with("use forest.") and guide["forest"].starts_with("No cycle")
}

test "a subtask for forests takes no test with a cycle, and the sheet says where one closes" {
  set_time_limit(120s)
  tab = open_blank()
  tab.type("Layout", "n m\nm edges on 1..n: u v")
  tab.type("Limits of subtask 1", "forest")
  paste_tests(tab, "=== jan\n5 3\n1 2\n2 3\n1 3\n=== ola\n5 3\n1 2\n3 2\n4 5\n")
  files = download(tab, "task.zip")
  expect files.keys().filter(path => path.ends_with(".in")) == ["task/in/task1a.in"]
  expect files.get("task/in/task1a.in") == "5 3\n1 2\n3 2\n4 5\n"
  tab.click("Review jan")
  expect tab.texts(css(".breach")) == ["it has a cycle, on line 4"]
}

test "a test goes back to the subtask that it was moved to, when removing that is undone" {
  set_time_limit(120s)
  tab = open_sums()
  paste_tests(tab, "=== ewa\n1\n5\n--- answer\n5\n")
  press_on_sheet(tab, "ewa", "Move to subtask 2")
  tab.click("Remove subtask 2")
  settle()
  expect exported(tab) == ["sum1a: 1 / 5 → 5"]
  undo(tab)
  expect exported(tab) == ["sum2a: 1 / 5 → 5"]
}
