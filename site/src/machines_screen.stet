// The caretaker's list of washers and dryers.
import calls
import icons { Icon }
import widgets/dialog
import ../../src/machine { Kind }
import ../../src/machines { ListedMachine }
import ./layout { Shell }
import ./machine_forms { MachineEditor, NewMachineDialog }
import ./machine_icon { MachineIcon }

view MachinesScreen() at "/machines" in Shell {
  live listed = await Server.machines.list()

  <title>"Machines"</title>
  <header>
    <hgroup><h1>"Machines"</h1><p>"Each booking lasts one cycle of its machine."</p></hgroup>
  </header>
  <div class="columns">
    for kind in Kind.all key kind {
      <MachineGroup kind={kind} members={@listed.filter(it => it.kind == kind)}/>
    }
  </div>
}

view MachineGroup(kind: Kind, members: List<ListedMachine>) {
  var is_adding = false

  <div class="card stack">
    <div class="row">
      <h2>
        if kind is :washer { "Washers" } else { "Dryers" }
      </h2>
      <button class="end" on.click={@is_adding = true}>
        <Icon name={icons.plus}/>"Add a {kind.name}"
      </button>
    </div>
    if members.is_empty() {
      <p class="empty">"There are no {kind.name}s yet."</p>
    } else {
      <ul class="list">
        for member in members { <MachineRow shown={member}/> }
      </ul>
    }
    if @is_adding {
      <NewMachineDialog kind={kind} others={members} on.close={@is_adding = false}/>
    }
  </div>
}

view MachineRow(shown: ListedMachine) {
  live name = shown.details.name
  live decision = calls.deciding_on(shown)
  var is_editing = false

  <li>
    <MachineIcon kind={shown.kind}/>
    <div>
      <strong>{@name}</strong>
      if shown.details.is_out_of_order {
        <small class="danger">"Out of order"</small>
      } else {
        <small>"{shown.details.minutes} min cycle"</small>
      }
    </div>
    <button class="ghost" aria-label="Edit {@name}" on.click={@is_editing = true}>"Edit"</button>
    <button
      class="ghost icon"
      aria-label="Remove {@name}"
      on.click={
        if await dialog.confirm("Remove {@name}?", accept: "Remove it", is_destructive: true) {
          await Server.machines.remove(@decision.seen)
        }
      }
    >
      <Icon name={icons.trash_2}/>
    </button>
    if @is_editing {
      <MachineEditor shown={shown} on.close={@is_editing = false}/>
    }
  </li>
}
