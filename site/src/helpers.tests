import test_tabs { BrowserTab, css, open_tab, wait }

// Lets the pipeline catch up.
pub fn settle() { wait(100ms) }

// A first visit, which shows the example about roads.
pub fn open_roads() -> BrowserTab {
  tab = open_tab("/")
  settle()
  tab
}

pub fn names_in(tab: BrowserTab, subtask: Int) -> List<Text> {
  tab.texts(css("[aria-label='Subtask {subtask}'] .name"))
}

pub fn stage_figures(tab: BrowserTab) -> List<Text> { tab.texts(css(".stages p")) }
