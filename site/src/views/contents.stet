// A test's input, as it came and once it's tidied.
import extra/code_view
import widgets/tabs
import ../rules/board { Row }
import ../rules/excerpt

table Form | label: Str {
  tidied   | "Tidied"
  untidied | "Before tidying"
}

pub view Input(row: Row) {
  var form = Form.tidied

  <section class="stack" aria-label="Input">
    <header><h3>"Input"</h3></header>
    match row.report.finding {
      :unreadable(line, _) => <Listing text={row.submission.input} marked={(line, line)}/>
      :checked(checked) => if checked.fixes.is_empty() {
        <Listing text={checked.tidied}/>
      } else {
        <p class="note">
          "Tidied without changing a value: {checked.fixes.map(fix => Text(fix.label)).join(", ")}."
        </p>
        <tabs.Tabs
          id="forms"
          aria-label="Form"
          items={Form.all}
          selected={@form}
          on.select={@form = value}
        >
          view label(it) { {it.label} }
        </tabs.Tabs>
        <tabs.Panel id="forms">
          match @form {
            :tidied => <Listing text={checked.tidied}/>
            :untidied => <Listing text={row.submission.input} shows_blanks={true}/>
          }
        </tabs.Panel>
      }
    }
  </section>
}

view Listing(text: Str, marked: (Int, Int)? = none, shows_blanks: Bool = false) {
  live start = excerpt.start_of(text)
  live shown = if shows_blanks { excerpt.with_blanks_shown(@start.text) } else { copy @start.text }

  <div class="listing"><code_view.Lines text={@shown} marked={marked} wrap={true}/></div>
  if not @start.is_whole {
    <p class="note">"This is only the start of its {text.size.with_commas()} bytes."</p>
  }
}
