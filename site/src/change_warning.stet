// The server refuses a change that would cancel or strand loads, until its warning is sent back.
import calls { CallError }

// A form sends the `text` with each try, which agrees to the warning that's on the screen.
pub helper change_warning() {
  pub var text = ""

  // Takes the warning from a refusal. Any other failure is passed on, for the form to show.
  pub fn show(error: CallError) {
    if error.code != "needs_agreement" { fail error }
    @text = error.message
  }

  // A warning is only about the change that was tried, so typing or saving ends it.
  pub fn clear() { @text = "" }
}

// The end of such a form: any warning, any other buttons, and the one that saves.
pub view SaveFooter(warning: Str, children: view()) {
  if not warning.is_empty() { <p class="alert danger note" role="alert">{warning}</p> }
  <footer>
    children()
    <button class={if warning.is_empty() { "primary" } else { "danger" }}>
      if warning.is_empty() { "Save" } else { "Save anyway" }
    </button>
  </footer>
}
