// The dialogs in which a caretaker describes a closure.
import editing { Draft }
import widgets/dialog
import ../../src/closures { Details, ListedClosure }
import ../../src/machines { ListedMachine }
import ../../src/wall_clock { Reading }
import ./change_warning { SaveFooter, change_warning }
import ./layout { Field }
import ./wording

pub view NewClosureDialog(choices: List<ListedMachine>, now: Reading, on.close) {
  var draft = Draft<Details>.blank().preset((edit new) => {
    new.start.set(now)
    new.end.day.set(now.day)
  })

  live warning = change_warning()

  <dialog.Dialog aria-label="New closure" on.close={on.close()}>
    <form
      edits={edit @draft}
      key={1}
      on.input={@warning.clear()}
      on.submit={
        await Server.closures.add(@warning.text, form) catch error { return @warning.show(error) }
        on.close()
      }
    >
      <h2>"New closure"</h2>
      <label>
        "What to close"
        <select name="machine_id">
          <option value="">"The whole room"</option>
          for choice in choices { <option value={choice.id}>{choice.details.name}</option> }
        </select>
      </label>
      <ClosureFields draft={edit @draft} has_begun={false}/>
      <SaveFooter warning={@warning.text}>
        <button type="button" on.click={on.close()}>"Cancel"</button>
      </SaveFooter>
    </form>
  </dialog.Dialog>
}

pub view ClosureEditor(shown: ListedClosure, has_begun: Bool, on.close) {
  var draft = Draft.of(shown.details)
  live warning = change_warning()

  // A start that's locked mustn't keep what was typed in it just before.
  task keep_start {
    restart on has_begun

    if has_begun { @draft.start.set(shown.details.start) }
  }

  <dialog.Dialog aria-label="Edit a closure" on.close={on.close()}>
    <form
      edits={edit @draft}
      key={shown.id}
      on.input={@warning.clear()}
      on.submit={
        await Server.closures.update(shown.id, @warning.text, form) catch error {
          return @warning.show(error)
        }
        on.close()
      }
    >
      <hgroup><h2>"Edit a closure"</h2><p>{wording.what_is_closed(shown)}</p></hgroup>
      <ClosureFields draft={edit @draft} has_begun={has_begun}/>
      <SaveFooter warning={@warning.text}>
        <button type="button" on.click={on.close()}>"Cancel"</button>
      </SaveFooter>
    </form>
  </dialog.Dialog>
}

view ClosureFields(edit draft: Draft<Details>, has_begun: Bool) {
  <div class="day-and-time">
    <Field label="Start day" type="date" value={edit @draft.start.day} disabled={has_begun}/>
    <Field label="Start time" type="time" value={edit @draft.start.time} disabled={has_begun}/>
  </div>
  if has_begun {
    <small class="hint">"It has begun, so its start can't be changed."</small>
  }
  <div class="day-and-time">
    <Field label="End day" type="date" value={edit @draft.end.day}/>
    <Field label="End time" type="time" value={edit @draft.end.time}/>
  </div>
  <Field
    label="Reason"
    hint="Every resident can read this."
    value={edit @draft.reason}
    autocomplete="off"
  />
}
