import json
import test_tabs { css }
import ../helpers {
  apply, edit_on_sheet, exported, give, open_sums, pair, press_on_sheet, settle, unconfirmed,
}

with test_tabs

test "of moves that were saved with no date, the exported copy's counts as the latest" {
  set_time_limit(120s)
  (jan_move, ewa_move, file) =
    each(("1", "2", "sum2a"), ("2", "1", "sum1a"), ("2", "null", "sum2a"))
  tab = open_sums(saved: [
    `{"id":1,"name":"jan","input":"1 5","answer":"missing","pinned_to":` + jan_move + "}",
    `{"id":2,"name":"ewa","input":"1 5","answer":{"fresh":"5"},"pinned_to":` + ewa_move + "}",
  ])

  expect tab.texts(css(".tile :is(.file, .name)")) == [file, "ewa"]
  give(tab, pair("a", "1\n5\n", "5\n"))
  apply(tab)
  tab.reload()
  settle()
  expect tab.texts(css(".tile :is(.file, .name)")) == [file, "jan"]
}

test "an original isn't confirmed if an earlier version saved it beside a later pair's answer" {
  set_time_limit(120s)
  solved = `"input":"2 1 2","backing":{"worked_out_for":"as_typed","confirmed_for":["as_typed"]}`
  first = `{"answer":{"fresh":"4"},` + solved + "}"
  tab = open_sums(saved: [
    `{"id":1,"name":"ola","answer":{"fresh":"3"},"original":` + first + ",{solved}}",
  ])
  expect unconfirmed(tab) == []
  edit_on_sheet(tab, "ola", "Edit input", "2\n1 7\n")
  press_on_sheet(tab, "ola", "Restore the original")
  expect exported(tab) == ["sum1a: 2 / 1 2 → 4"]
    and unconfirmed(tab) == ["1 exported answer is unconfirmed."]
}

test "a task that the last version saved has its answers, its ticks and its dated moves" {
  set_time_limit(120s)
  tab = open_sums(saved: [
    `{"id":1,"name":"ola","input":"1 5","answer":{"fresh":"5"},"pinned_to":2,"moved_at":7}`,
    `{"id":2,"name":"jan","input":"1 6","answer":{"fresh":"6"},"pinned_to":2,"moved_at":8}`,
    `{"id":3,"name":"ewa","input":"1 6","answer":"missing","moved_at":9}`,
    `{"id":4,"name":"iga","input":"1 7","answer":{"stale":"8"},"is_sample":true}`,
  ])

  expect exported(tab) == ["sum0a: 1 / 7", "sum1a: 1 / 6 → 6", "sum2a: 1 / 5 → 5"]
}

test "a test with an undated move and an unnoted pair gets both, once, and the rest are left alone" {
  start = `{"id":1,"name":"ola","input":"1 5","answer":{"fresh":"5"},"pinned_to":2,`
  behind = json.decode<Submission>(start + `"backing":{"confirmed_for":["as_typed"]}}`)
  [sent] = upgraded([behind, Submission(2, "jan", "1 6")]) else panic("there isn't just one")
  expect sent.move() == Move { at: 1, subtask_id: 2 } and sent.pairs_applied == 1
  expect sent.version() == behind.version() and upgraded([sent]) == []
}
