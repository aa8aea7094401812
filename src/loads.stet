// Loads that have been booked, and giving them back.
import calls { Seen }
import server/backend { Now, Tx, User }
import ./access
import ./shown { ShownSlot }
import ./span { minute_of }
import ./state { State }

pub data BookedLoad { key id: Text, slot: ShownSlot }

// The user's loads that aren't done yet, in the order that they start.
export query mine(user: User, now: Now, db: State) -> List<BookedLoad> {
  clock = db.room.clock()
  access.own_loads(db, user, minute_of(now))
    .map(((id, load)) => BookedLoad { id, slot: shown.slot_of(db, clock, load.slot) })
    .sorted_by(load => load.slot.wash.span.start)
}

export mutation give_back(user: User, edit db: State, edit tx: Tx, seen: Seen<BookedLoad>) {
  id = seen.value.id
  load = access.load_to_give_back(db, user, id)
  if load.slot.end() <= minute_of(tx.now) { fail calls.invalid("That load is already done.") }
  seen.check_unchanged(BookedLoad { id, slot: shown.slot_of(db, db.room.clock(), load.slot) })
  db.loads.remove(id)
}
