// The dialogs in which a caretaker describes a machine.
import editing { Draft }
import widgets/dialog
import ../../src/machine { Kind }
import ../../src/machines { ListedMachine }
import ./change_warning { SaveFooter, change_warning }
import ./layout { Field }

const name_hint = "Use what's written on the machine."
const cycle_hint = "Include a few minutes to load and unload."

// The form suggests a machine like the last of the `others` of its kind.
pub view NewMachineDialog(kind: Kind, others: List<ListedMachine>, on.close) {
  live noun = if kind is :washer { "Washer" } else { "Dryer" }

  <dialog.Dialog aria-label="New {kind.name}" on.close={on.close()}>
    <form
      on.submit={
        // allow(unchecked-edit): The values are only suggestions for a new machine.
        await Server.machines.add(kind, form)
        on.close()
      }
    >
      <h2>"New {kind.name}"</h2>
      <Field label="Name" hint={name_hint} name="name" value="{@noun} {others.size + 1}" required/>
      <Field
        label="Cycle length in minutes"
        hint={cycle_hint}
        name="minutes"
        type="number"
        value="{others.last()?.details.minutes else 45}"
        required
      />
      <footer>
        <button type="button" on.click={on.close()}>"Cancel"</button>
        <button class="primary">"Add"</button>
      </footer>
    </form>
  </dialog.Dialog>
}

pub view MachineEditor(shown: ListedMachine, on.close) {
  var draft = Draft.of(shown.details)
  live warning = change_warning()

  <dialog.Dialog aria-label="Edit a {shown.kind.name}" on.close={on.close()}>
    <form
      edits={edit @draft}
      key={shown.id}
      on.input={@warning.clear()}
      on.submit={
        await Server.machines.update(shown.id, @warning.text, form) catch error {
          return @warning.show(error)
        }
        on.close()
      }
    >
      <h2>"Edit a {shown.kind.name}"</h2>
      <Field label="Name" hint={name_hint} value={edit @draft.name} required/>
      <Field
        label="Cycle length in minutes"
        hint={cycle_hint}
        type="number"
        value={edit @draft.minutes}
        required
      />
      <div>
        <label>
          <input type="checkbox" role="switch" checked={edit @draft.is_out_of_order}/>"Out of order"
        </label>
        <small class="hint">
          "This has no end. All of its loads are moved or canceled, and their owners are told. If you know when it'll be back, "
          <a href="/closures">"add a closure"</a>" instead."
        </small>
      </div>
      <SaveFooter warning={@warning.text}>
        <button type="button" on.click={on.close()}>"Close"</button>
      </SaveFooter>
    </form>
  </dialog.Dialog>
}
