import random
import test_tabs { BrowserTab, css, wait }
import ./helpers { open_page, open_sums, tests_in }
import ./rules/helpers as archives

with test_tabs

fn open_ola() -> BrowserTab {
  open_sums(saved: [`{"id":1,"name":"ola","input":"2\n1 2\n","answer":{"fresh":"3\n"}}`])
}

// The page's clock stands still between steps, so the export goes on until the test waits.
fn start_download(tab: BrowserTab) {
  tab.click("Export")
  tab.click("Download sum.zip")
}

fn close_dialog(tab: BrowserTab) {
  if each(true, false) { tab.click("Cancel") } else { tab.press("escape") }
}

fn packages(tab: BrowserTab) -> List<Map<Text, Text>> {
  tab.downloads().map(file => archives.unzip(file.body))
}

test "no ZIP arrives from an export whose dialog was closed" {
  set_time_limit(120s)
  tab = open_ola()
  start_download(tab)
  close_dialog(tab)
  wait(1s)
  expect packages(tab) == []
}

test "the next Download gives one ZIP, of the task as it then is" {
  set_time_limit(120s)
  tab = open_ola()
  start_download(tab)
  close_dialog(tab)
  for control in ["ola", "Sample", "Close"] { tab.click(control) }
  tab.type("Points for subtask 1", "30")
  tab.press("enter")
  start_download(tab)
  wait(1s)
  expect packages(tab).map(files => tests_in(files)) == [["sum0a: 2 / 1 2 → 3"]]
  expect packages(tab)[0].get("sum/config.yml") == "title: \"\"\nscores:\n  1: 30\n  2: 60\n"
}

type Step = press | cancel | escape | click_outside | change_task | pause

// The dialog has to stay open often enough for exports to end.
const steps: List<Step> = [
  :press, :press, :press, :change_task, :change_task, :pause, :pause,
  :cancel, :escape, :click_outside,
]

// Another tab changes the code, which every file's name begins with.
test "a ZIP holds what was listed at the last press of Download, if its dialog stayed open" {
  set_time_limit(120s)
  (tab, other) = (open_ola(), open_page())
  var draw = random.new(1), expected = List<Text>(), requested: Text? = none
  for turn in 0..120 {
    if not tab.is_visible("Cancel") { tab.click("Export") }
    step = steps[draw.below(steps.size)]
    match step {
      :press => {
        requested = tab.texts(css(".contents li > :last-child"))[0]
        tab.click(css("dialog button.primary"))
      }
      :cancel => tab.click("Cancel")
      :escape => tab.press("escape")
      :click_outside => {
        tab.point_at(css("dialog"), -20.0, -20.0)
        tab.pointer_down()
        tab.pointer_up()
      }
      :change_task => other.type("Code", "abcdefghij"[turn % 10..][..1])
      :pause => {
        wait(2s)
        if requested.take() is some(file) { expected.push(file) }
      }
    }

    if step is :cancel | :escape | :click_outside { requested = none }
    expect packages(tab).map(files => Text(files.keys()[2].cut_last('/').1 else ""))
      == expected.map(file => "{file}.in")
  }

  expect expected.size >= 3
}
