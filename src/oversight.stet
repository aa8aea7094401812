// A caretaker's view of everyone's loads.
import calls { Seen }
import time { Date }
import server/backend { Now, Staff, Tx }
import ./access
import ./load_news
import ./loads { BookedLoad }
import ./refit
import ./shown
import ./span { minute_of }
import ./state { Load, State }

pub type CancelReason = Text
  where not it.is_blank() and it.char_count() <= 200, "Give a reason of up to 200 characters."

pub data OwnedLoad { owner: Text, load: BookedLoad, why_stranded: Text? }

// The loads that start on this day and aren't done yet, in order.
export query loads_on(staff: Staff, now: Now, db: State, day: Date) -> List<OwnedLoad> {
  clock = db.room.clock()
  unfinished = db.unfinished_loads(minute_of(now))
  on_day = unfinished.filter(((_, load)) => clock.read(load.slot.start()).day == day)
  on_day.sorted_by(((_, load)) => load.slot.start()).map(((id, load)) => OwnedLoad {
    owner: access.owner_of(db, staff, load),
    load: BookedLoad { id, slot: shown.slot_of(db, clock, load.slot) },
    why_stranded: db.why_stranded(load.slot, minute_of(now)),
  })
}

export mutation cancel(
  _: Staff,
  edit db: State,
  edit tx: Tx,
  seen: Seen<BookedLoad>,
  reason: CancelReason,
  empty_machine: Text? = none,
) {
  claim loads.frees_no_full_machine(old db, db, minute_of((old tx).now), empty_machine)

  load = db.loads.get(seen.value.id) else fail calls.not_found("That load is no longer booked.")
  loads.remove_as_seen(edit db, tx, seen, load, empty_machine)
  load_news.tell_canceled(edit db, edit tx, seen.value.id, load, reason, db.room.clock())
  refit.rescue_dryings(edit db, edit tx)
}

// For someone who can no longer use the room. A load that has begun is left to finish.
pub fn cancel_all_of(edit db: State, edit tx: Tx, person_id: Str) {
  claim db.is_safe_since(old db) and db.has_told_all_since(old db)
  claim frees_just(old db, db, person_id, minute_of((old tx).now), [])

  now = minute_of(tx.now)
  reason = "Your account has been disabled."
  theirs = db.loads_of(person_id, now)
  for done, (id, load) in theirs {
    invariant frees_just(old db, db, person_id, now, theirs[done..])
    invariant db.is_safe_since(old db) and db.has_told_all_since(old db)

    if load.slot.start() <= now { continue }
    db.loads.remove(id)
    load_news.tell_canceled(edit db, edit tx, id, load, reason, db.room.clock())
  }
}

// This person's loads that hadn't begun are gone or `pending`, and all others are as they were.
spec fn frees_just(
  before: State,
  after: State,
  person_id: Str,
  now: Int,
  pending: [(Text, Load)],
) -> Bool {
  every id: Text {
    if before.loads.row(id) is some(was)
        and was.owner_id == person_id
        and now < was.slot.wash.start {
      after.loads.row(id) is none or pending.has((id, was))
    } else {
      after.loads.row(id) == before.loads.row(id)
    }
  }
}
