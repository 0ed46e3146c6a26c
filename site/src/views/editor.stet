import router
import extra/code_view
import widgets/dialog

// A CodeField draws every line as it's typed in, so a longer text gets a plain textarea.
const max_numbered_bytes = 50_000

// Edits an input or an answer. Only Cancel throws typing away, so Escape does nothing once there is
// some. The key itself is stopped, as a browser closes every dialog if it's refused a few times.
pub view Editor(title: Str, hint: Str, text: Text, on.save: Text, on.close) {
  var draft = text

  task guard_typing {
    run while @draft != text

    await router.ask_before_leaving("Leave without saving this edit?")
  }

  <dialog.AlertDialog
    class="roomy"
    aria-label="Editor"
    on.keydown={if event.key == "Escape" and @draft != text { event.prevent_default() }}
    on.close={if @draft == text { on.close() }}
  >
    <form
      on.submit={
        on.save(@draft)
        on.close()
      }
    >
      <h2>{title}</h2>
      <p class="muted">{hint}</p>
      if text.size <= max_numbered_bytes {
        <div class="numbered">
          <code_view.CodeField aria-label="Text" autofocus value={edit @draft}/>
        </div>
      } else {
        <textarea
          class="data"
          aria-label="Text"
          autofocus
          spellcheck="false"
          wrap="off"
          value={edit @draft}
        ></textarea>
      }
      <footer>
        <button type="button" class="ghost end" on.click={on.close()}>"Cancel"</button>
        <button class="primary" disabled={@draft == text}>"Save"</button>
      </footer>
    </form>
  </dialog.AlertDialog>
}
