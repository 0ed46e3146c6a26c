import test_tabs { BrowserTab, css, open_blank_tab, open_tab, wait }
import ./rules/helpers as archives

// Lets the pipeline catch up.
pub fn settle() { wait(300ms) }

// A first visit, which shows the example about roads.
pub fn open_roads() -> BrowserTab {
  tab = open_tab("/")
  settle()
  tab
}

const saved_task = `{"code":"sum","layout":"n\na[n]","next_subtask_id":3,"subtasks":[`
  + `{"id":1,"points":40,"limits":"n <= 2"},{"id":2,"points":60,"limits":"n <= 4"}]}`

// A task about sums and these tests, whose ids count from 1, as the first version saved them.
pub fn open_saved(tests: [Text]) -> BrowserTab {
  tab = open_blank_tab()
  tab.store(:local, "problem", saved_task)
  tab.visit("/")
  for at, saved in tests { tab.store_file("tests/{at + 1}", saved.bytes) }
  tab.reload()
  settle()
  tab
}

pub fn names_in(tab: BrowserTab, subtask: Int) -> List<Text> {
  tab.texts(css("[aria-label='Subtask {subtask}'] .name"))
}

pub fn stage_figures(tab: BrowserTab) -> List<Text> { tab.texts(css(".stages p")) }

pub fn start_over(tab: BrowserTab, choice: Str) {
  tab.click("New task")
  tab.click(choice)
  tab.click("Replace")
  settle()
}

// A new task, whose layout is a count and then a list.
pub fn open_blank() -> BrowserTab {
  tab = open_roads()
  start_over(tab, "A blank task")
  tab
}

pub fn paste_tests(tab: BrowserTab, text: Str) {
  tab.click("Add tests")
  tab.paste("Tests to add", text)
  tab.click(css("dialog button.primary"))
  settle()
}

// Types into one of the editors of the test whose sheet is open.
pub fn save(tab: BrowserTab, button: Str, text: Str) {
  tab.click(button)
  tab.type("Text", text)
  tab.click("Save")
  settle()
}

// `button` opens the sheet. It's the test's name in a lane, or one such as "Review ola" above them.
fn on_sheet(tab: BrowserTab, button: Str, step: fn()) {
  tab.click(button)
  step()
  tab.click("Close")
  settle()
}

// Opens a test's sheet, presses one control, and closes it.
pub fn press_on_sheet(tab: BrowserTab, button: Str, control: Str) {
  on_sheet(tab, button, () => tab.click(control))
}

// Opens a test's sheet, saves this text by "Edit input" or "Edit answer", and closes it.
pub fn edit_on_sheet(tab: BrowserTab, button: Str, editor: Str, text: Str) {
  on_sheet(tab, button, () => save(tab, editor, text))
}

// The sheet closes by itself.
pub fn remove_test(tab: BrowserTab, button: Str) {
  tab.click(button)
  tab.click("Remove")
  settle()
}

pub fn undo(tab: BrowserTab) {
  tab.click("Undo")
  settle()
}

pub fn download(tab: BrowserTab, name: Str) -> Map<Text, Text> {
  tab.click("Export")
  tab.click("Download {name}")
  settle()
  file = tab.downloads().last() else panic("nothing was downloaded")
  expect file.name == name
  archives.unzip(file.body)
}

// Each test of the package for sums, as its name, input and answer, with a slash for a line break.
pub fn tests_in(files: Map<Text, Text>) -> List<Text> {
  names = files.keys().filter_map(path => path.strip_prefix("sum/in/").map(it => Text(it)))
  expect files.size == 2 + 2 * names.size
  names.sorted().map(file => {
    name = file.replace(".in", "")
    input = files.get("sum/in/{name}.in") else "none"
    answer = files.get("sum/out/{name}.out") else "none"
    "{name} {input}{answer}".replace("\n", "/")
  })
}

pub fn exported(tab: BrowserTab) -> List<Text> { tests_in(download(tab, "sum.zip")) }

// What the export dialog says of unconfirmed answers.
pub fn unconfirmed(tab: BrowserTab) -> List<Text> {
  tab.click("Export")
  found = tab.texts(css(".warnings li")).filter(it => it.contains("unconfirmed"))
  tab.click("Cancel")
  found
}

// Drops files on the dialog Add answers.
pub fn drop(tab: BrowserTab, files: [(Text, Text)]) {
  for (name, contents) in files { tab.add_file(name, "text/plain", contents) }
  tab.drop_files(css("dialog form"), files.map(file => file.0[..]))
  settle()
}

pub fn give(tab: BrowserTab, files: [(Text, Text)]) {
  tab.click("Add answers")
  drop(tab, files)
}

pub fn apply(tab: BrowserTab) {
  tab.click("Apply")
  settle()
}
