// The caretaker's list of washers and dryers.
import calls
import unicode
import server/backend { Staff, Tx }
import ./machine { CycleMinutes, Kind, Machine, MachineName }
import ./state { State }

export query list(_: Staff, db: State) -> List<Machine> { db.all_machines() }

export mutation add(
  _: Staff,
  edit db: State,
  edit tx: Tx,
  kind: Kind,
  name: MachineName,
  minutes: CycleMinutes,
) {
  added = Machine { id: tx.new_id(), kind, name, minutes }
  check_name_is_free(db, added)
  db.machines.insert(added.id, added)
}

// Residents find their machine by its name.
fn check_name_is_free(db: State, named: Machine) {
  wanted = unicode.name_key(named.name)
  for other in db.all_machines() {
    if other.id != named.id and unicode.name_key(other.name) == wanted {
      fail calls.invalid("There's already a machine called {other.name}.", field: "name")
    }
  }
}
