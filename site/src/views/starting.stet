// Starting over, with a blank task or an example.
import icons { Icon }
import widgets/dialog
import widgets/menus
import ../examples { Example }
import ../state/saved
import ../state/workspace

action start_over(example: Example?) {
  skip if running

  count = saved.submissions.size.with_noun("test", "tests")
  detail = "Its description and its {count} will be erased from this browser."
  if not await dialog.confirm(
    "Replace this task?",
    detail: detail,
    accept: "Replace",
    is_destructive: true,
  ) {
    return
  }

  workspace.start(example?.problem() else examples.blank_problem(), example?.tests() else [])
}

pub view StartMenu() {
  <menus.Menu class="ghost" aria-label="New task">
    view label() {
      <Icon name={icons.file_plus}/> <span class="wide-only">"New task"</span>
    }
    <menus.MenuItem on.click={start_over(none)}>"A blank task"</menus.MenuItem>
    <hr/>
    for example in Example.all {
      <menus.MenuItem on.click={start_over(example)}>{example.label}</menus.MenuItem>
    }
  </menus.Menu>
}
