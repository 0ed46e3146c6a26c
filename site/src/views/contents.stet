// A test's input and its expected answer.
import icons { Icon }
import extra/code_view
import widgets/tabs
import ../rules/excerpt
import ../rules/report { Finding }
import ../rules/submission { Standing, Submission }
import ../state/workspace
import ./editor { Editor }

table Form | label: Str {
  tidied   | "Tidied"
  untidied | "Before tidying"
}

// There's no finding until this input has been checked.
pub view Input(sent: Submission, standing: Standing, finding: read Finding?) {
  var form = Form.tidied
  var is_editing = false

  <section class="stack" aria-label="Input">
    <header>
      <h3>"Input"</h3>
      if sent.original is not none {
        <button class="ghost small" on.click={workspace.restore(sent.id, standing == :stale)}>
          <Icon name={icons.undo_2}/>"Restore the original"
        </button>
      }
      <button class="small" on.click={@is_editing = true}>
        <Icon name={icons.pencil}/>"Edit input"
      </button>
    </header>
    if not sent.changes.is_empty() {
      <p class="note">"Changed since it came: {sent.changes.join("; ")}."</p>
    }
    match finding {
      none => <Listing text={sent.input}/>
      some(:unreadable(line, _)) => <Listing text={sent.input} fault={line}/>
      some(:checked(checked)) => if checked.fixes.is_empty() {
        <Listing text={checked.tidied}/>
      } else {
        <p class="note">
          "Tidied without changing a value: {checked.fixes.map(fix => Text(fix.label)).join(", ")}."
        </p>
        <tabs.Tabs
          id="forms"
          aria-label="Form"
          items={Form.all}
          selected={@form}
          on.select={@form = value}
        >
          view label(it) { {it.label} }
        </tabs.Tabs>
        <tabs.Panel id="forms">
          match @form {
            :tidied => <Listing text={checked.tidied}/>
            :untidied => <Listing text={sent.input} shows_blanks={true}/>
          }
        </tabs.Panel>
      }
    }
    if @is_editing {
      <InputEditor sent={sent} on.close={@is_editing = false}/>
    }
  </section>
}

view InputEditor(sent: Submission, on.close) {
  <Editor
    title="Edit the input"
    hint="If you change a value, the expected answer is marked as stale."
    text={sent.input}
    on.save={workspace.rewrite(sent.id, value)}
    on.close={on.close()}
  />
}

pub view ExpectedAnswer(sent: Submission, standing: Standing) {
  var is_editing = false

  <section class="stack" aria-label="Expected answer">
    <header>
      <h3>"Expected answer"</h3>
      if standing == :stale {
        <button
          class="ghost small"
          on.click={workspace.give_answer(sent.id, sent.answer.text(), sent.input, true)}
        >
          <Icon name={icons.check}/>"It’s still right"
        </button>
      }
      <button class="small" on.click={@is_editing = true}>
        <Icon name={icons.pencil}/>"Edit answer"
      </button>
    </header>
    match standing {
      :missing => <p class="note">"There isn’t one."</p>
      :stale => <p class="note warning">
        if sent.answer is :stale(_) {
          "Stale: it was worked out before the input’s values changed."
        } else {
          "Stale: this layout exports the input with other words than the solution read."
        }
      </p>
      :given => <p class="note">"Not confirmed by the solution."</p>
      :confirmed => <p class="note success">"Confirmed by the solution."</p>
    }
    if standing != :missing { <Listing text={sent.answer.text()}/> }
    if @is_editing {
      <AnswerEditor
        key={sent.id}
        sent={sent}
        is_stale={standing == :stale}
        on.close={@is_editing = false}
      />
    }
  </section>
}

view AnswerEditor(sent: Submission, is_stale: Bool, on.close) {
  // Another tab may change the input or the layout while the answer is being typed.
  var seen = sent.input
  var was_stale = is_stale

  <Editor
    title="Edit the expected answer"
    hint="This is taken to be the answer to the input as it now stands."
    text={sent.answer.text()}
    on.save={workspace.give_answer(sent.id, value, @seen, @was_stale)}
    on.close={on.close()}
  />
}

// `fault` is a line to mark.
view Listing(text: Str, fault: Size? = none, shows_blanks: Bool = false) {
  live part = excerpt.showing(text, fault else 1)
  live shown = if shows_blanks { excerpt.with_blanks_shown(@part.text) } else { copy @part.text }

  <div class="listing">
    <code_view.Lines
      text={@shown}
      first_number={u32(@part.first_line)}
      marked={fault.map(line => (Int(line), Int(line)))}
      wrap={true}
    />
  </div>
  if not @part.is_whole {
    <p class="note">"This is only part of its {text.size.with_commas()} bytes."</p>
  }
}
