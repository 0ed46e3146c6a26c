import test_tabs { BrowserTab, css }
import ./helpers { open_page, open_sums, settle, start_over }

with test_tabs

const fields: List<(Text, Text)> = [
  ("Title", "Sums"), ("Code", "add"), ("Layout", "n\nb[n]"), ("General limits", "n <= 3"),
  ("Name of subtask 1", "Short"), ("Limits of subtask 1", "n = 1"), ("Points for subtask 1", "7"),
]

fn shown(tab: BrowserTab) -> List<Text> {
  fields.map(field => tab.value(field.0)) + tab.texts(css(".lane h3, .tile .file"))
}

// A crash can undo the latest writes to localStorage, though not those to IndexedDB.
fn expect_to_survive(tab: BrowserTab, change: fn()) {
  (before, written) =
    (shown(tab), Map.of(tab.stored_keys(:local), key => (key, tab.stored(:local, key))))
  change()
  settle()
  after = shown(tab)
  for key in tab.stored_keys(:local) { tab.store(:local, key, written.get(key) else none) }
  tab.reload()
  settle()
  expect after != before and shown(tab) == after
}

test "each kind of change to the task survives whatever a crash does to localStorage" {
  set_time_limit(120s)
  tab = open_sums(saved: [`{"id":1,"name":"ola","input":"2\n1 2\n","answer":"missing"}`])
  for (label, text) in fields {
    expect_to_survive(tab, () => {
      tab.type(label, text)
      tab.focus("Add tests")
    })
  }

  for button in ["Add a subtask", "Remove subtask 2"] {
    expect_to_survive(tab, () => tab.click(button))
  }

  expect_to_survive(tab, () => start_over(tab, "A blank task"))
}

test "two tabs' changes to the task are both kept, and outrank what an earlier version saved" {
  set_time_limit(120s)
  (tab, other) = (open_sums(), open_page())
  tab.type("Title", "Sums")
  settle()
  other.type("General limits", "n <= 3")
  settle()
  tab.reload()
  settle()
  for it in [tab, other] {
    expect shown(it)[..4] == ["Sums", "sum", "n\na[n]", "n <= 3"]
  }
}
