// Where the coach describes the task: its layout, its limits and its subtasks.
import icons { Icon }
import extra/code_view
import extra/sortable { Sortable }
import ../examples { Example }
import ../rules/problem { Source, Subtask }
import ../state/pipeline
import ../state/saved
import ../state/workspace
import ./badges { Numeral }
import ./guide { Guide }

pub view Description() {
  live task = saved.description
  var shows_guide = false

  <aside id="description" aria-label="The task">
    <header>
      <h2>"The task"</h2>
      <button class="ghost small" on.click={@shows_guide = true}>
        <Icon name={icons.book_open}/>"How to write this"
      </button>
    </header>
    if Example.all.any(example => example.problem().title == @task.title) {
      <p class="hint">
        "This is an example, so change whatever you like. For your own, choose New task."
      </p>
    }
    <div class="naming">
      <label>
        "Title"
        <input value={@task.title} on.input={workspace.describe(it => it.title = copy value)}/>
      </label>
      <label>
        "Code"
        <input
          placeholder="abc"
          maxlength="12"
          value={@task.code}
          on.input={workspace.describe(it => it.code = copy value)}
        />
      </label>
    </div>
    <div class="part">
      <h3>"Layout" <small>"what each line of a test holds"</small></h3>
      <RulesField
        label="Layout"
        source={:layout}
        text={@task.layout}
        on.edit={workspace.describe(it => it.layout = copy value)}
      />
      if pipeline.latest?.rules.layout.edges is not none {
        <label>
          <input
            type="checkbox"
            role="switch"
            checked={@task.may_renumber}
            on.change={workspace.describe(it => it.may_renumber = checked)}
          />
          "Offer to renumber vertices"
        </label>
      }
    </div>
    <div class="part">
      <h3>"Limits" <small>"for every test"</small></h3>
      <RulesField
        label="General limits"
        source={:general}
        text={@task.limits}
        on.edit={workspace.describe(it => it.limits = copy value)}
      />
    </div>
    <Subtasks subtasks={@task.subtasks}/>
    if @shows_guide { <Guide on.close={@shows_guide = false}/> }
  </aside>
}

view Subtasks(subtasks: List<Subtask>) {
  live total = saved.description.total_points()

  <div class="part">
    <h3>"Subtasks" <small>"a test goes in the first that it fits"</small></h3>
    <Sortable
      items={subtasks}
      id={subtask => subtask.id}
      name={subtask => copy subtask.name}
      label="Subtasks"
      by_handle_only={true}
      on.move={workspace.describe(it => value.apply(edit it.subtasks, subtask => subtask.id))}
    >
      view row(subtask) {
        <SubtaskFields
          subtask={subtask}
          number={(saved.description.position_of(subtask.id) else 0) + 1}
        />
      }
    </Sortable>
    <footer>
      <button class="small" on.click={workspace.describe(it => it.add_subtask())}>
        <Icon name={icons.plus}/>"Add a subtask"
      </button>
      <span class="total" class.warning={@total != 100}>
        "{@total.with_noun("point", "points")} in all"
      </span>
    </footer>
  </div>
}

view SubtaskFields(subtask: Subtask, number: Int) {
  live id = subtask.id

  <div class="subtask">
    <div class="heading">
      <Numeral subtask={number - 1}/>
      <input
        aria-label="Name of subtask {number}"
        placeholder="Name"
        value={subtask.name}
        on.input={workspace.change_subtask(@id, it => it.name = copy value)}
      />
      <span class="input points">
        <input
          aria-label="Points for subtask {number}"
          inputmode="numeric"
          value={subtask.points}
          on.change={workspace.change_subtask(@id, it => it.points = value)}
        />
        <span>"pt"</span>
      </span>
      <button
        class="ghost icon small"
        aria-label="Remove subtask {number}"
        on.click={workspace.remove_subtask(@id)}
      >
        <Icon name={icons.x}/>
      </button>
    </div>
    <RulesField
      label="Limits of subtask {number}"
      source={:subtask(@id)}
      text={subtask.limits}
      on.edit={workspace.change_subtask(@id, it => it.limits = copy value)}
    />
  </div>
}

// A CodeField edits a var, so this keeps one in step with the saved text.
view RulesField(label: Str, source: Source, text: Text, on.edit: Text) {
  var draft = text
  live mistake = pipeline.mistake_in(source)
  live marks: List<code_view.Mark> = if @mistake is some(it) {
    [code_view.Mark { line: it.line, start: it.start, end: it.end }]
  } else {
    []
  }

  task follow {
    restart on text

    @draft = text
  }

  task save {
    restart on @draft

    if @draft != text { on.edit(@draft) }
  }

  <div class="rules" class.layout={source == :layout}>
    <code_view.CodeField
      aria-label={label}
      aria-invalid={@mistake is not none}
      value={edit @draft}
      marks={@marks}
      line_numbers={false}
      placeholder={if source == :layout { "n\na[n]" } else { "No limits" }}
    />
    if @mistake is some(it) {
      <p class="mistake" role="status">"Line {it.line}: {it.message}"</p>
    }
  </div>
}
