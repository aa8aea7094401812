// The dialogs in which a caretaker describes a machine.
import widgets/dialog
import ../../src/machine { Kind, Machine }
import ../../src/machines
import ./layout { Field }

const name_hint = "Use what's written on the machine."
const cycle_hint = "Include a few minutes to load and unload."

// The form suggests a machine like the last of the `others` of its kind.
pub view NewMachineDialog(kind: Kind, others: List<Machine>, on.close) {
  live noun = if kind is :washer { "Washer" } else { "Dryer" }

  <dialog.Dialog aria-label="New {kind.name}" on.close={on.close()}>
    <form
      on.submit={
        await Server.machines.add(kind, form)
        on.close()
      }
    >
      <h2>"New {kind.name}"</h2>
      <Field label="Name" hint={name_hint} name="name" value="{@noun} {others.size + 1}" required/>
      <Field
        label="Cycle length in minutes"
        hint={cycle_hint}
        name="minutes"
        type="number"
        value="{others.last()?.minutes else 45}"
        required
      />
      <footer>
        <button type="button" on.click={on.close()}>"Cancel"</button>
        <button class="primary">"Add"</button>
      </footer>
    </form>
  </dialog.Dialog>
}
