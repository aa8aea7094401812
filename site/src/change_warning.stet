// The server refuses a change that would cancel or strand loads, until its warning is sent back.
import calls { CallError }

// Returns the warning that a refusal carries. Any other failure is passed on, for the form to show.
pub fn warning_in(error: CallError) -> Text {
  if error.code != "needs_agreement" { fail error }
  error.message
}

pub view ChangeWarning(warning: Str) {
  if not warning.is_empty() { <p class="alert danger note" role="alert">{warning}</p> }
}

pub view SaveButton(warning: Str) {
  <button class={if warning.is_empty() { "primary" } else { "danger" }}>
    if warning.is_empty() { "Save" } else { "Save anyway" }
  </button>
}
