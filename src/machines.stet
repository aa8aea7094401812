// The caretaker's list of washers and dryers.
import calls { Edit, Seen }
import server/backend { Staff, Tx }
import ./cause { Cause, dryer_is_free }
import ./machine { CycleMinutes, Kind, Machine, MachineName }
import ./refit
import ./span { Minute, minute_of }
import ./state { State }
import ./warnings

// What can be changed about a machine once it has been added.
pub data Details { name: MachineName, minutes: CycleMinutes, is_out_of_order: Bool }

pub data ListedMachine { key id: Text, kind: Kind, details: Details }

fn ListedMachine.new(saved: Machine) -> ListedMachine {
  Machine { id, kind, name, minutes, is_out_of_order, short_runs: _, reopened_at: _ } = saved
  ListedMachine { id, kind, details: Details { name, minutes, is_out_of_order } }
}

export query list(_: Staff, db: State) -> List<ListedMachine> {
  db.all_machines().map(saved => ListedMachine(saved))
}

export mutation add(
  _: Staff,
  edit db: State,
  edit tx: Tx,
  kind: Kind,
  name: MachineName,
  minutes: CycleMinutes,
) {
  added = Machine { id: tx.new_id(), kind, name, minutes }
  check_name_is_free(db, added)
  db.machines.insert(added.id, added)
  refit.rescue_dryings(edit db, edit tx)
}

export mutation update(
  staff: Staff,
  edit db: State,
  edit tx: Tx,
  id: Text,
  agreed_warning: Text,
  change: Edit<Details>,
) -> Details {
  claim if succeeds { refit.is_settled(old db, db, minute_of((old tx).now)) }
  claim if succeeds {
    warnings.warns_first(old db, db, minute_of((old tx).now), agreed_warning)
  }

  saved = db.machines.get(id) else fail calls.not_found("That machine has been removed.")
  details = change.over(ListedMachine(saved).details)
  Details { name, minutes, is_out_of_order } = details
  var changed = Machine { ..saved, name, minutes, is_out_of_order }
  changed.short_runs = db.short_runs_on(changed, minute_of(tx.now))
  if name != saved.name { check_name_is_free(db, changed) }
  before = copy db
  db.machines.put(id, changed)

  reopened = db.note_reopening(before, id, minute_of(tx.now))
  cause = Cause { reason: describe_change(saved, changed), old_clock: db.room.clock(), reopened }
  losses = refit.settle(edit db, edit tx, before, cause)
  warnings.check_agreed(db, staff, losses, agreed_warning)
  details
}

// The reason that's given to those whose loads it affects.
fn describe_change(saved: Machine, changed: Machine) -> Text {
  (name, minutes) = (changed.name, changed.minutes)
  match (saved.is_out_of_order, changed.is_out_of_order) {
    (false, true) => "{name} is out of order."
    (true, false) => "{name} is working again, and takes {minutes} minutes."
    (_, _) if minutes != saved.minutes => "{name} now takes {minutes} minutes."
    else => dryer_is_free  // Nothing else could move a load.
  }
}

export mutation remove(_: Staff, edit db: State, edit tx: Tx, seen: Seen<ListedMachine>) {
  id = seen.value.id
  saved = db.machines.get(id) else return
  seen.check_unchanged(ListedMachine(saved))
  if is_needed(db, id, minute_of(tx.now)) {
    fail calls.invalid(
      "{saved.name} still has loads. Mark it out of order to move them, and let any that have begun finish."
    )
  }

  db.machines.remove(id)
  for (closure_id, closure) in db.closures.all().to_list() {
    invariant every key: Text {
      db.closures.row(key) is none or identical(db.closures.row(key), (old db).closures.row(key))
    }

    if closure.machine_id == id { db.closures.remove(closure_id) }
  }

  refit.rescue_dryings(edit db, edit tx)
}

fn is_needed(db: State, machine_id: Str, now: Minute) -> Bool {
  db.unfinished_loads(now)
    .any(((_, load)) => load.slot.runs().any(it => it.machine_id == machine_id and now < it.end))
}

// Residents find their machine by its name.
fn check_name_is_free(db: State, named: Machine) {
  wanted = machine.name_key(named.name)
  for other in db.all_machines() {
    if other.id != named.id and machine.name_key(other.name) == wanted {
      fail calls.invalid("There's already a machine called {other.name}.", field: "name")
    }
  }
}
