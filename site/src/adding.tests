import test_tabs { css }
import ./helpers { drop, exported, names_in, open_blank, open_page, open_sums, paste_tests, settle }

with test_tabs

const advice = "An answer has to come with one input of the same name. "
  + "For tests that are already here, use Add answers."

test "pasted tests are named, counted and sorted" {
  set_time_limit(120s)
  tab = open_blank()
  expect tab.is_visible("No tests yet")
  paste_tests(tab, "1 5\n=== ola\n1\n6\n--- answer\n6\n=== ola\n1 7\n===\n1 8")
  expect tab.is_visible("Added 4 tests and 1 answer.")
  expect names_in(tab, 1) == ["test", "ola", "ola 2", "test 2"]
}

test "a paste outlasts Escape, and is cleared once it's added" {
  set_time_limit(120s)
  tab = open_blank()
  tab.click("Paste the first ones")
  expect tab.is_disabled("Add")
  tab.type("Tests to add", "1 5")
  tab.press("escape")
  tab.click("Add tests")
  tab.click("Add 1 test and 0 answers")
  tab.click("Add tests")
  expect tab.value("Tests to add") == ""
}

test "dropped files are paired with their answers, and the rest are reported" {
  set_time_limit(120s)
  tab = open_blank()
  for name in ["a.in", "a.out", "b.out"] { tab.add_file(name, "text/plain", "1 5") }
  tab.add_file("c.in", "text/plain", [0xff, 0xfe])
  tab.drop_files(css("main"), ["a.in", "a.out", "b.out", "c.in"])
  settle()
  expect names_in(tab, 1) == ["a"]
  expect tab.is_visible("Added 1 test and 1 answer.")
  expect tab.is_visible("c.in wasn’t added, as it isn’t UTF-8 text.")
  expect tab.is_visible("Skipped b.out. {advice}")
}

test "three skipped answers are named at most, and the rest are counted" {
  set_time_limit(120s)
  (tab, (count, rest)) = (open_blank(), each((3, ""), (4, " and 1 more"), (40, " and 37 more")))
  names = List.filled_by(count, number => "{number}.out")
  for name in names { tab.add_file(name, "text/plain", "5") }
  tab.drop_files(css("main"), names.map(name => name[..]))
  settle()
  expect tab.is_visible("Skipped 0.out, 1.out, 2.out{rest}. {advice}")
}

test "tests that two tabs add are all kept" {
  set_time_limit(120s)
  first = open_blank()
  second = open_page()
  for tab in [first, second] { tab.click("Add tests") }
  first.type("Tests to add", "=== a\n1 1\n=== b\n1 2")
  second.type("Tests to add", "=== c\n1 3\n=== d\n1 4")
  for tab in [first, second] { tab.click("Add 2 tests and 0 answers") }
  settle()
  expect names_in(first, 1).sorted() == ["a", "b", "c", "d"]
}

test "a test whose marker has a no-break space isn't taken for part of the answer above" {
  set_time_limit(120s)
  tab = open_blank()
  paste_tests(tab, "=== ola\n1 5\n--- answer\n5\n===\u{a0}kuba\n1 6\n--- answer\n6\n")
  expect names_in(tab, 1) == ["ola", "kuba"]
}

test "a paste whose marker is missing waits until that's put right" {
  set_time_limit(120s)
  tab = open_blank()
  tab.click("Add tests")
  tab.type("Tests to add", "1 5\n--- answer\n5\n1 6\n--- answer\n6\n")
  expect tab.is_disabled(css("dialog button.primary"))
  expect tab.is_visible("Line 5: This is the test’s second answer. Is a “===” line missing?")
  tab.type("Tests to add", "1 5\n--- answer\n5\n===\n1 6\n--- answer\n6\n")
  expect tab.is_enabled("Add 2 tests and 2 answers")
}

test "a file with a zero byte isn't text, in Add tests or in Add answers" {
  set_time_limit(120s)
  tab = open_sums()
  tab.add_file("ola.in", "text/plain", "2\n1 2\n")
  tab.add_file("ola.out", "text/plain", [0x33, 0x00, 0x0a, 0x00])
  tab.add_file("jan.in", "text/plain", "1\n5\0")
  tab.drop_files(css("main"), ["ola.in", "ola.out", "jan.in"])
  settle()
  expect tab.is_visible("Added 1 test and 0 answers.") and names_in(tab, 1) == ["ola"]
  for name in ["ola.out", "jan.in"] {
    expect tab.is_visible("{name} wasn’t added, as it isn’t UTF-8 text.")
  }

  tab.click("Add answers")
  tab.drop_files(css("dialog form"), ["ola.in", "ola.out", "jan.in"])
  settle()
  expect tab.texts(css("[aria-label='Not used'] :is(p, li)")) == [
    "It can’t be read as UTF-8 text.", "ola.out", "jan.in",
    "There’s no output of the same name.", "ola.in",
  ]

  expect tab.is_disabled("Apply")
}

test "a file is an answer by its last ending, in either case, and only a to z name the package" {
  set_time_limit(120s)
  tab = open_sums()
  tab.type("Code", "łąk2")
  tab.click("Add tests")
  drop(tab, [("a.in", "1\n5\n"), ("a.OK", "5\n"), ("b.in", "1\n6\n"), ("b.out.txt", "6\n")])
  expect exported(tab, code: "k") == ["k1a: 1 / 5 → 5", "k1b: 1 / 6"]
  expect tab.texts(css(".attention :is(.badge, .name)")) == ["Needs approval", "b.out"]
}
