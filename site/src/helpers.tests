import test_tabs { BrowserTab, css, open_blank_tab, open_tab, wait }
import ./rules/helpers as archives

// What a sheet says of an answer once a value has changed.
pub const stale_note = "Stale: it was worked out before the input’s values changed."

// Lets the pipeline catch up.
pub fn settle() { wait(300ms) }

// A new tab, which shows whichever task the browser has.
pub fn open_page() -> BrowserTab {
  tab = open_tab("/")
  settle()
  tab
}

// A first visit, which shows the example about roads.
pub fn open_roads() -> BrowserTab { open_page() }

const saved_task = `{"code":"sum","layout":"n\na[n]","next_subtask_id":3,"subtasks":[`
  + `{"id":1,"points":40,"limits":"n <= 2"},{"id":2,"points":60,"limits":"n <= 4"}]}`

// The task sum, whose layout is a count and then a list, with the subtasks n <= 2 and n <= 4. It
// has no tests but the `saved` ones, which are JSON, and whose ids count from 1.
pub fn open_sums(saved: [Text] = []) -> BrowserTab {
  tab = open_blank_tab()
  tab.store(:local, "problem", saved_task)
  tab.visit("/")
  for at, record in saved { tab.store_file("tests/{at + 1}", record.bytes) }
  tab.reload()
  settle()
  tab
}

pub fn names_in(tab: BrowserTab, subtask: Int) -> List<Text> {
  tab.texts(css("[aria-label='Subtask {subtask}'] .name"))
}

pub fn stage_figures(tab: BrowserTab) -> List<Text> { tab.texts(css(".stages p")) }

pub fn start_over(tab: BrowserTab, choice: Str) {
  tab.click("New task")
  tab.click(choice)
  tab.click("Replace")
  settle()
}

// A new task, whose layout is a count and then a list.
pub fn open_blank() -> BrowserTab {
  tab = open_roads()
  start_over(tab, "A blank task")
  tab
}

pub fn paste_tests(tab: BrowserTab, text: Str) {
  tab.click("Add tests")
  tab.paste("Tests to add", text)
  tab.click(css("dialog button.primary"))
  settle()
}

pub fn set_layout(tab: BrowserTab, layout: Str) {
  tab.type("Layout", layout)
  settle()
}

// Types into one of the editors of the test whose sheet is open.
pub fn save(tab: BrowserTab, button: Str, text: Str) {
  tab.click(button)
  tab.type("Text", text)
  tab.click("Save")
  settle()
}

// `button` opens the sheet. It's the test's name in a lane, or one such as "Review ola" above them.
fn on_sheet(tab: BrowserTab, button: Str, step: fn()) {
  tab.click(button)
  step()
  tab.click("Close")
  settle()
}

// Opens a test's sheet, presses one control, and closes it.
pub fn press_on_sheet(tab: BrowserTab, button: Str, control: Str) {
  on_sheet(tab, button, () => tab.click(control))
}

// Opens a test's sheet, saves this text by "Edit input" or "Edit answer", and closes it.
pub fn edit_on_sheet(tab: BrowserTab, button: Str, editor: Str, text: Str) {
  on_sheet(tab, button, () => save(tab, editor, text))
}

// Whether Sample is ticked on a test's sheet.
pub fn is_sample(tab: BrowserTab, button: Str) -> Bool {
  var is_checked = false
  on_sheet(tab, button, () => is_checked = tab.is_checked("Sample"))
  is_checked
}

// The sheet closes by itself.
pub fn remove_test(tab: BrowserTab, button: Str) {
  tab.click(button)
  tab.click("Remove")
  settle()
}

pub fn undo(tab: BrowserTab) {
  tab.click("Undo")
  settle()
}

pub fn download(tab: BrowserTab, name: Str) -> Map<Text, Text> {
  tab.click("Export")
  tab.click("Download {name}")
  settle()
  file = tab.downloads().last() else panic("nothing was downloaded")
  expect file.name == name
  archives.unzip(file.body)
}

// Each test of a package, in the order of their names, as in "sum1a: 2 / 1 2 → 3". A slash is a
// line break, and the arrow is there only if the test has an answer.
pub fn tests_in(files: Map<Text, Text>, code: Str = "sum") -> List<Text> {
  var tests = List<Text>(), answers = 0
  for path in files.keys().sorted() {
    name = path.strip_prefix("{code}/in/")?.strip_suffix(".in") else continue
    var listed = "{name}: {on_one_line(files[path])}"
    if files.get("{code}/out/{name}.out") is some(answer) {
      listed.add(" → {on_one_line(answer)}")
      answers += 1
    }

    tests.push(listed)
  }

  // The only other files are config.yml and the report.
  expect files.size == 2 + tests.size + answers
  tests
}

fn on_one_line(file: Str) -> Text {
  (file.strip_suffix("\n") else panic("the last line has no newline")).replace("\n", " / ")
}

pub fn exported(tab: BrowserTab, code: Str = "sum") -> List<Text> {
  tests_in(download(tab, "{code}.zip"), code: code)
}

// What the export dialog says of unconfirmed answers.
pub fn unconfirmed(tab: BrowserTab) -> List<Text> {
  tab.click("Export")
  found = tab.texts(css(".warnings li")).filter(it => it.contains("unconfirmed"))
  tab.click("Cancel")
  found
}

// Drops files on the open dialog, which is Add tests or Add answers.
pub fn drop(tab: BrowserTab, files: [(Text, Text)]) {
  for (name, contents) in files { tab.add_file(name, "text/plain", contents) }
  tab.drop_files(css("dialog form"), files.map(file => file.0[..]))
  settle()
}

pub fn give(tab: BrowserTab, files: [(Text, Text)]) {
  tab.click("Add answers")
  drop(tab, files)
}

// An input and the solution's output for it.
pub fn pair(name: Str, input: Str, output: Str) -> List<(Text, Text)> {
  [("{name}.in", input), ("{name}.out", output)]
}

pub fn apply(tab: BrowserTab) {
  tab.click("Apply")
  settle()
}
