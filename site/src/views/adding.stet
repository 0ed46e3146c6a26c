// Adding tests, by pasting them or from files.
import icons { Icon }
import router
import uploads
import widgets/dialog
import widgets/toasts
import ../rules/intake { Arrival, Dropped, Unclear }
import ../state/workspace
import ./dropping

const max_named = 3
const placeholder = "=== ola\n3\n4 1 5\n--- answer\n10\n\n=== kuba\n1\n7"

pub var is_open = false

// This outlasts the dialog, so that a stray Escape doesn't lose what was pasted.
var pasted = ""

task guard_paste {
  run while not @pasted.is_blank()

  await router.ask_before_leaving("Leave without adding the tests that you pasted?")
}

type Split = clear(List<Arrival>) | unclear(Unclear)

live split: Split = :clear(intake.from_paste(@pasted)) catch why { :unclear(why) }

pub fn open() { @is_open = true }

fn add_pasted() {
  :clear(arrivals) = copy @split else return
  add(arrivals)
  @pasted = ""
}

fn add(arrivals: [Arrival]) {
  if arrivals.is_empty() { return }
  workspace.add(arrivals)
  toasts.show("Added {describe(arrivals)}.", kind: :success)
  @is_open = false
}

fn describe(arrivals: [Arrival]) -> Text {
  answered = arrivals.count(arrival => not arrival.answer.is_blank())
  "{arrivals.size.with_noun("test", "tests")} and {answered.with_noun("answer", "answers")}"
}

pub action add_files(files: List<File>) {
  queue if running

  var dropped = List<Dropped>()
  for file in files {
    if await dropping.read(file) is some(found) {
      dropped.push(found)
    } else {
      toasts.show("{Files.name(file)} wasn’t added, as it isn’t UTF-8 text.", kind: :error)
    }
  }

  new_tests = intake.from_files(dropped)
  add(new_tests.arrivals)
  if not new_tests.unpaired.is_empty() {
    toasts.show(
      "Skipped {first_few(new_tests.unpaired)}. An answer has to come with one input of the same name. "
        + "For tests that are already here, use Add answers.",
      kind: :warning,
      duration: 10s,
    )
  }
}

fn first_few(names: [Text]) -> Text {
  if names.size <= max_named { return names.join(", ") }
  "{names[..max_named].join(", ")} and {names.size - max_named} more"
}

pub view AddDialog() {
  live arrivals: List<Arrival> = if @split is :clear(found) { found } else { [] }

  <dialog.Dialog class="roomy" aria-label="Adding tests" on.close={@is_open = false}>
    <form on.submit={add_pasted()}>
      <h2>"Add tests"</h2>
      <p class="muted">
        "Paste them as the students sent them. To add several, begin each with a line such as "
        <code>"=== ola"</code>
        ". An expected answer follows the line "
        <code>"--- answer"</code> "."
      </p>
      <textarea
        class="data"
        aria-label="Tests to add"
        autofocus
        spellcheck="false"
        wrap="off"
        placeholder={placeholder}
        value={edit @pasted}
      ></textarea>
      if @split is :unclear(why) {
        <p class="danger" role="status">"Line {why.line}: {why.message}"</p>
      }
      <footer>
        <uploads.FileButton on.files={add_files(value)}>
          <Icon name={icons.folder_open}/>"Choose .in and .out files"
        </uploads.FileButton>
        <button type="button" class="ghost end" on.click={@is_open = false}>"Cancel"</button>
        <button class="primary" disabled={@arrivals.is_empty()}>
          if @arrivals.is_empty() { "Add" } else { "Add {describe(@arrivals)}" }
        </button>
      </footer>
    </form>
  </dialog.Dialog>
}
