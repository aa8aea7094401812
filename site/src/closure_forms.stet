// The dialogs in which a caretaker describes a closure.
import editing { Draft }
import widgets/dialog
import ../../src/closures { Details, ListedClosure }
import ../../src/machines { ListedMachine }
import ../../src/wall_clock { Reading }
import ./change_warning { ChangeWarning, SaveButton, warning_in }
import ./layout { Field }
import ./wording

pub view NewClosureDialog(choices: List<ListedMachine>, now: Reading, on.close) {
  var draft = Draft<Details>.blank().preset((edit new) => {
    new.start.set(now)
    new.end.day.set(now.day)
  })

  var warning = ""

  <dialog.Dialog aria-label="New closure" on.close={on.close()}>
    <form
      edits={edit @draft}
      key={1}
      on.input={@warning = ""}
      on.submit={
        await Server.closures.add(@warning, form) catch error {
          @warning = warning_in(error)
          return
        }
        on.close()
      }
    >
      <h2>"New closure"</h2>
      <label>
        "What to close"
        <select name="machine_id">
          <option value="">"The whole room"</option>
          for choice in choices { <option value={choice.id}>{choice.details.name}</option> }
        </select>
      </label>
      <ClosureFields draft={edit @draft} has_begun={false}/>
      <ChangeWarning warning={@warning}/>
      <footer>
        <button type="button" on.click={on.close()}>"Cancel"</button>
        <SaveButton warning={@warning}/>
      </footer>
    </form>
  </dialog.Dialog>
}

pub view ClosureEditor(shown: ListedClosure, has_begun: Bool, on.close) {
  var draft = Draft.of(shown.details)
  var warning = ""

  // A start that's locked mustn't keep what was typed in it just before.
  task keep_start {
    restart on has_begun

    if has_begun { @draft.start.set(shown.details.start) }
  }

  <dialog.Dialog aria-label="Edit a closure" on.close={on.close()}>
    <form
      edits={edit @draft}
      key={shown.id}
      on.input={@warning = ""}
      on.submit={
        await Server.closures.update(shown.id, @warning, form) catch error {
          @warning = warning_in(error)
          return
        }
        on.close()
      }
    >
      <hgroup><h2>"Edit a closure"</h2><p>{wording.what_is_closed(shown)}</p></hgroup>
      <ClosureFields draft={edit @draft} has_begun={has_begun}/>
      <ChangeWarning warning={@warning}/>
      <footer>
        <button type="button" on.click={on.close()}>"Cancel"</button>
        <SaveButton warning={@warning}/>
      </footer>
    </form>
  </dialog.Dialog>
}

view ClosureFields(edit draft: Draft<Details>, has_begun: Bool) {
  <div class="day-and-time">
    <Field label="Start day" type="date" value={edit @draft.start.day} disabled={has_begun}/>
    <Field label="Start time" type="time" value={edit @draft.start.time} disabled={has_begun}/>
  </div>
  if has_begun {
    <small class="hint">"It has begun, so its start can't be changed."</small>
  }
  <div class="day-and-time">
    <Field label="End day" type="date" value={edit @draft.end.day}/>
    <Field label="End time" type="time" value={edit @draft.end.time}/>
  </div>
  <Field
    label="Reason"
    hint="Every resident can read this."
    value={edit @draft.reason}
    autocomplete="off"
  />
}
