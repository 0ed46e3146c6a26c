// Bringing the model solution's answers back. Nothing is saved until the coach applies them.
import icons { Icon }
import uploads
import worker
import widgets/dialog
import ../rules/difference { Spot }
import ../rules/intake { Dropped }
import ../rules/matching { Match, Plan }
import ../rules/pairing { Reason, Unused }
import ../state/pipeline
import ../state/workspace
import ./dropping

pub var is_open = false

var files = List<Dropped>()
var not_text = List<Text>()

// It's none while it's being worked out.
var plan: Plan? = none

// The answers that the coach has chosen to replace. They're whole matches, so that a choice lapses
// if another tab changes the answer that it was for.
var to_replace = List<Match>()

live has_files = not @files.is_empty() or not @not_text.is_empty()
live can_compare = @has_files and pipeline.is_current and not add_files.running

pub fn open() { @is_open = true }

fn close() {
  add_files.stop()
  @is_open = false
  @files = []
  @not_text = []
  @plan = none
  @to_replace = []
}

pub action add_files(given: List<File>) {
  queue if running

  for file in given {
    if await dropping.read(file) is some(found) {
      @files.push(found)
    } else {
      @not_text.push(Files.name(file))
    }
  }
}

task compare {
  restart on @can_compare, @files.size, @not_text.size, pipeline.latest

  @plan = none
  if not @can_compare { return }
  board = copy pipeline.latest else return
  (texts, others) = (copy @files, copy @not_text)
  @plan = await worker.run(() => Plan(board, texts, others)) else Plan(board, texts, others)
}

fn apply() {
  ready = copy @plan else return
  workspace.apply_answers(ready.matches, copy @to_replace)
  close()
}

fn choose(matches: [Match], replaces: Bool) {
  @to_replace.retain(it => not matches.has(it))
  if replaces { @to_replace.extend(matches) }
}

pub view AnswersDialog() {
  <dialog.AlertDialog class="roomy answering" aria-label="Adding answers" on.close={close()}>
    <form on.submit={apply()}>
      <h2>"Add answers"</h2>
      <div class="scrolled">
        <p class="muted">
          "Export the tests, and run your model solution on each input, so that "
          <code>"a.in"</code> " gives " <code>"a.out"</code>
          ". Then choose or drop both the inputs and the outputs here, unzipped, in as many goes as "
          "you like. Each pair finds its tests by the words of its input, and not by its name. "
          "Nothing changes until you apply it."
        </p>
        if not pipeline.flaws.is_empty() {
          <p class="danger" role="status">
            "No test can be matched until the task’s description can be understood."
          </p>
        } else if @plan is some(ready) {
          <Findings found={ready}/>
        } else if @has_files or add_files.running {
          <p class="working" role="status">
            <span class="spinner"></span>"Working through the files…"
          </p>
        }
      </div>
      <footer>
        <uploads.FileButton on.files={add_files(value)}>
          <Icon name={icons.folder_open}/>"Choose .in and .out files"
        </uploads.FileButton>
        <button type="button" class="ghost end" on.click={close()}>"Cancel"</button>
        <button class="primary" disabled={@plan?.matches.is_empty() else true}>"Apply"</button>
      </footer>
    </form>
  </dialog.AlertDialog>
}

view Findings(found: Plan) {
  live disagreeing = found.matches.filter(it => it.outcome is :disagrees(_, _))

  <div class="findings">
    <Names
      title="Gets the solution’s answer"
      note="It has none, or a stale one."
      names={found.matches.filter(it => it.outcome == :unanswered).map(it => copy it.name)}
    />
    <Names
      title="Agrees"
      note="Its answer stays as it is, and is confirmed."
      names={found.matches.filter(it => it.outcome == :agrees).map(it => copy it.name)}
    />
    if not @disagreeing.is_empty() { <Disagreements matches={@disagreeing}/> }
    if not found.unused.is_empty() { <NotUsed unused={found.unused}/> }
    <Names
      title="Unmatched"
      note="It’s sorted, but no usable pair is for it."
      names={found.unmatched}
    />
  </div>
}

view Heading(title: Str, count: Int) { <h3>"{title} " <span class="badge">"{count}"</span></h3> }

view Names(title: Str, note: Str, names: List<Text>) {
  if not names.is_empty() {
    <section aria-label={title}>
      <Heading title={title} count={names.size}/>
      <p class="muted">{note}</p>
      <ul class="names">
        for index, name in names key index { <li>{name}</li> }
      </ul>
    </section>
  }
}

view NotUsed(unused: List<Unused>) {
  <section aria-label="Not used">
    <Heading title="Not used" count={unused.size}/>
    for reason in Reason.all {
      names = unused.filter(it => it.reason == reason).map(it => it.files.join(", "))
      if names.is_empty() { continue }
      <div class="reason">
        <p class="muted">{reason.label}</p>
        <ul class="names">
          for index, name in names key index { <li><code>{name}</code></li> }
        </ul>
      </div>
    }
  </section>
}

view Disagreements(matches: List<Match>) {
  <section aria-label="Disagrees">
    <header>
      <Heading title="Disagrees" count={matches.size}/>
      <label>
        <input
          type="checkbox"
          checked={matches.all(it => @to_replace.has(it))}
          on.change={choose(matches, checked)}
        />
        "Replace all"
      </label>
    </header>
    <p class="muted">
      "A task may have several right answers, so one that you don’t tick is kept, unconfirmed."
    </p>
    <ul class="disagreements">
      for it in matches {
        :disagrees(own, solved) = it.outcome else continue
        <li>
          <label>
            <input
              type="checkbox"
              aria-label="Replace the answer of {it.name}"
              checked={@to_replace.has(it)}
              on.change={choose([copy it], checked)}
            />
            <strong>{it.name}</strong>
          </label>
          <Place whose="Its answer" spot={own}/>
          <Place whose="The solution’s" spot={solved}/>
        </li>
      }
    </ul>
  </section>
}

view Place(whose: Str, spot: Spot) {
  <div class="place">
    <small>"{whose}, line {spot.line.with_commas()}"</small>
    <samp>
      {spot.before}
      if spot.word.is_empty() { " " <em>"ends here"</em> } else { <mark>{spot.word}</mark> }
      {spot.after}
    </samp>
  </div>
}
