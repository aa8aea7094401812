// Loads that have been booked, and giving them back.
import calls { Seen }
import time { Date }
import server/backend { Now, Tx, User }
import ./access
import ./running_late { Outlook }
import ./shown { ShownSlot }
import ./span { Minute, minute_of }
import ./state { Load, State }

pub data BookedLoad { key id: Text, slot: ShownSlot }

// `why_stranded` is kept out of the BookedLoad, since a change to that stops a giving back.
// There's an `outlook` just while the load can be put off.
pub data MyLoad { load: BookedLoad, why_stranded: Text?, outlook: Outlook? }

// The user's loads that aren't done yet, in the order that they start. The time comes from the
// server, so a countdown is right even on a device whose clock isn't.
pub data MyLoads { loads: List<MyLoad>, now: Minute, today: Date }

export query mine(user: User, now: Now, db: State) -> MyLoads {
  (clock, minute) = (db.room.clock(), minute_of(now))
  own = access.own_loads(db, user, minute).sorted_by(((_, load)) => load.slot.start())
  MyLoads {
    loads: own.map(((id, load)) => MyLoad {
      load: BookedLoad { id, slot: shown.slot_of(db, clock, load.slot) },
      why_stranded: db.why_stranded(load.slot, minute),
      outlook: running_late.outlook_of(db, id, load, minute),
    }),
    now: minute,
    today: clock.read(minute).day,
  }
}

export mutation give_back(
  user: User,
  edit db: State,
  edit tx: Tx,
  seen: Seen<BookedLoad>,
  empty_machine: Text? = none,
) {
  claim frees_no_full_machine(old db, db, minute_of((old tx).now), empty_machine)

  load = access.own_load(db, user, seen.value.id)
  remove_as_seen(edit db, tx, seen, load, empty_machine)
}

// Removes a load with its drying, unless it's done or has moved since it was seen. During a
// cycle it takes the person's word that its machine is empty, which is that machine's name.
pub fn remove_as_seen(
  edit db: State,
  tx: Tx,
  seen: Seen<BookedLoad>,
  load: Load,
  empty_machine: Text?,
) {
  (id, now) = (seen.value.id, minute_of(tx.now))
  if load.slot.end() <= now { fail calls.invalid("That load is already done.") }
  seen.check_unchanged(BookedLoad { id, slot: shown.slot_of(db, db.room.clock(), load.slot) })
  if load.slot.runs().first_where(run => run.start <= now < run.end) is some(current)
      and db.machines.get(current.machine_id) is some(used)
      and empty_machine != used.name {
    refusal = calls.invalid("This load now has {used.name}. Check that it's empty, and try again.")
    fail refusal.with_code("needs_empty_machine")
  }

  db.loads.remove(id)
}

// No load is gone during one of its cycles, unless that machine is the one that's said to be empty.
pub spec fn frees_no_full_machine(
  before: State,
  after: State,
  now: Minute,
  empty_machine: Text?,
) -> Bool {
  every id: Text {
    if before.loads.row(id) is some(was) and after.loads.row(id) is none {
      every run in was.slot.runs() {
        if run.start <= now < run.end and before.machines.row(run.machine_id) is some(used) {
          empty_machine == used.name
        }
      }
    }
  }
}
