import widgets/dialog

// Edits an input or an answer. It's a plain textarea, since either may run to megabytes. Only
// Cancel throws typing away, and so Escape does nothing once there is some.
pub view Editor(title: Str, hint: Str, text: Text, on.save: Text, on.close) {
  var draft = text

  <dialog.AlertDialog class="roomy" aria-label="Editor" on.close={if @draft == text { on.close() }}>
    <form
      on.submit={
        on.save(@draft)
        on.close()
      }
    >
      <h2>{title}</h2>
      <p class="muted">{hint}</p>
      <textarea
        class="data"
        aria-label="Text"
        autofocus
        spellcheck="false"
        wrap="off"
        value={edit @draft}
      ></textarea>
      <footer>
        <button type="button" class="ghost end" on.click={on.close()}>"Cancel"</button>
        <button class="primary" disabled={@draft == text}>"Save"</button>
      </footer>
    </form>
  </dialog.AlertDialog>
}
