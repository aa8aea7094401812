// The caretaker's list of washers and dryers.
import icons { Icon }
import ../../src/machine { Kind, Machine }
import ../../src/machines
import ./layout { Shell }
import ./machine_forms { NewMachineDialog }
import ./machine_icon { MachineIcon }

view MachinesScreen() at "/machines" in Shell {
  live listed = await Server.machines.list()

  <title>"Machines"</title>
  <header>
    <hgroup><h1>"Machines"</h1><p>"Each booking lasts one cycle of its machine."</p></hgroup>
  </header>
  <div class="columns">
    for kind in Kind.all key kind {
      <MachineGroup kind={kind} members={@listed.filter(it => it.kind == kind)}/>
    }
  </div>
}

view MachineGroup(kind: Kind, members: List<Machine>) {
  var is_adding = false

  <div class="card stack">
    <div class="row">
      <h2>
        if kind is :washer { "Washers" } else { "Dryers" }
      </h2>
      <button class="end" on.click={@is_adding = true}>
        <Icon name={icons.plus}/>"Add a {kind.name}"
      </button>
    </div>
    if members.is_empty() {
      <p class="empty">"There are no {kind.name}s yet."</p>
    } else {
      <ul class="list">
        for member in members { <MachineRow shown={member}/> }
      </ul>
    }
    if @is_adding {
      <NewMachineDialog kind={kind} others={members} on.close={@is_adding = false}/>
    }
  </div>
}

view MachineRow(shown: Machine) {
  <li>
    <MachineIcon kind={shown.kind}/>
    <div><strong>{shown.name}</strong><small>"{shown.minutes} min cycle"</small></div>
  </li>
}
