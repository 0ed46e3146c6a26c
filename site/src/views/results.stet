// What the pipeline has made of the tests.
import icons { Icon }
import widgets/tabs
import ../rules/board { Board }
import ../state/pipeline { Progress }
import ../state/saved
import ../state/workspace
import ./adding
import ./all_tests { AllTests }
import ./attention { Attention }
import ./lanes { GeneralLimits, Lanes }
import ./stages { Stages }

table Display | label: Str {
  subtasks    | "By subtask"
  list        | "All tests"
}

var display = Display.subtasks

pub view Results() {
  live has_flaws = not pipeline.flaws.is_empty()

  <main>
    <a class="to-description" href="#description">"The task’s layout and limits are below"</a>
    if @has_flaws {
      <p class="notice" role="status">
        "Sorting is paused until the task’s description can be understood."
      </p>
    } else if pipeline.progress is some(progress) {
      <p class="notice working" role="status">
        <span class="spinner"></span>
        <span>"Checking, with {progress.waiting.with_noun("test", "tests")} to go"</span>
        <SlowTest key={progress.id} progress={progress}/>
      </p>
    }
    if saved.submissions.is_empty() and not saved.is_loading {
      <NoTests/>
    } else if pipeline.latest is some(board) {
      <div class="results" class.behind={not pipeline.is_current} inert={@has_flaws}>
        <Sorted board={board}/>
      </div>
    }
  </main>
}

// The board waits for every test, so this is the only place to remove one that holds it up.
view SlowTest(progress: Progress) {
  var is_slow = false

  // It waits, so that a press can't land on a test that's only passing through.
  task time_it {
    await sleep(1s)
    @is_slow = true
  }

  if @is_slow {
    <strong>"{progress.name} is taking a while"</strong>
    <button
      class="small"
      aria-label="Remove {progress.name}"
      on.click={workspace.remove_tests([progress.id])}
    >
      <Icon name={icons.trash_2}/>"Remove"
    </button>
  }
}

view Sorted(board: Board) {
  <Stages board={board}/>
  <tabs.Tabs
    id="displays"
    aria-label="Display"
    items={Display.all}
    selected={@display}
    on.select={@display = value}
  >
    view label(it) { {it.label} }
  </tabs.Tabs>
  <tabs.Panel id="displays" class="results">
    match @display {
      :subtasks => {
        <Attention board={board}/>
        <Lanes board={board}/>
        <GeneralLimits board={board}/>
      }
      :list => <AllTests board={board}/>
    }
  </tabs.Panel>
}

view NoTests() {
  <div class="empty">
    <Icon name={icons.inbox}/>
    <h2>"No tests yet"</h2>
    <p>
      "Describe the task, and then paste your students’ tests or drop their files on this page."
    </p>
    <button class="primary" on.click={adding.open()}>"Paste the first ones"</button>
  </div>
}
