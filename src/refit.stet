// Brings the booked loads into line after a caretaker has changed a machine or the room.
import calls
import server/backend { Staff, Tx }
import ./notices
import ./oversight
import ./slot { Run, Slot }
import ./span { Minute, Span, minute_of }
import ./state { Load, State, longest_load }

// A resident planned their day around their load, so it's never put off by more than this.
const longest_delay = 30

// Moves each load that no longer fits, or else cancels it, and tells its owner the `cause`. Returns
// the ones that were canceled.
pub fn refit_loads(edit db: State, edit tx: Tx, cause: Str) -> List<Load> {
  claim db.is_safe_since(old db) and db.only_moves_since(old db)
  claim db.has_sound_runs_since(old db, minute_of((old tx).now))
  claim all_have_machines(db, minute_of((old tx).now))

  now = minute_of(tx.now)
  misfits = db.unfinished_loads(now).filter(((_, load)) => not still_fits(db, load.slot, now))

  // Their old times are freed first, so that they don't stand in each other's way.
  for done, (id, load) in misfits {
    invariant db.is_safe_since(old db) and db.only_moves_since(old db)
    invariant db.has_sound_runs_since(old db, now)
    invariant every other_id: Text {
      if db.loads.row(other_id) is some(other) and now < other.slot.wash.start {
        db.has_machines_for(other.slot)
          or any i in done..misfits.size { misfits[i] == (other_id, other) }
      }
    }

    if now < load.slot.start() { db.loads.remove(id) }
  }

  var canceled = List<Load>()
  for (id, load) in misfits.sorted_by(((_, it)) => it.slot.start()) {
    invariant db.is_safe_since(old db) and db.only_moves_since(old db)
    invariant db.has_sound_runs_since(old db, now) and all_have_machines(db, now)

    has_begun = load.slot.start() <= now
    found = if has_begun { with_other_dryer(db, id, now) } else { nearby_slot(db, load.slot) }
    if found is some(moved) {
      db.loads.put(id, Load { ..load, slot: moved })
      notices.tell(edit db, edit tx, load.owner_id, "{cause} {describe_move(db, load.slot, moved)}")
    } else if not has_begun {
      oversight.tell_canceled(edit db, edit tx, load, cause)
      canceled.push(load)
    }
  }

  canceled
}

// Every load that hasn't begun has whole cycles of working machines.
spec fn all_have_machines(db: State, now: Minute) -> Bool {
  every id: Text {
    if db.loads.row(id) is some(load) and now < load.slot.wash.start {
      db.has_machines_for(load.slot)
    }
  }
}

// A run that has begun stays as it was booked.
fn still_fits(db: State, booked: Slot, now: Minute) -> Bool {
  claim if result and now < booked.wash.start { db.has_machines_for(booked) }

  if now < booked.wash.start and not db.allows(booked.wash, :washer) { return false }
  dry = booked.dry else return true
  dry.start <= now or (db.allows(dry, :dryer) and booked.wait() <= db.room.longest_wait)
}

fn nearby_slot(db: State, booked: Slot) -> Slot? {
  claim if result is some(found) { db.can_book(found) and found.is_dried() == booked.is_dried() }
  claim if result is some(found) {
    db.has_machines_for(found) and 0 <= found.wash.start - booked.wash.start <= 30
  }

  latest = booked.start() + longest_delay
  laundry = db.planner_for(Span { start: booked.start(), end: latest + longest_load })
  found = try laundry.earliest(booked.is_dried())
  if found.start() <= latest { found } else { none }
}

// For clothes that are already wet.
fn with_other_dryer(db: State, id: Text, now: Minute) -> Slot? {
  claim if result is some(found) {
    found.wait() <= db.room.longest_wait and (db.has_room_for(found, id) or not db.has_no_clashes())
  }

  claim if result is some(found) { db.is_sound(found, db.loads.row(id)?.slot, now) }

  booked = (try db.loads.get(id)).slot
  start = max(booked.wash.end, now + 1)
  laundry = db.planner_for(Span { start, end: start + longest_load }, ignored: id)
  found = Slot { wash: booked.wash, dry: try laundry.earliest_run(:dryer) }
  if found.wait() <= db.room.longest_wait { found } else { none }
}

fn describe_move(db: State, booked: Slot, moved: Slot) -> Text {
  drying = moved.dry.map(dry => ", and then {describe_run(db, dry)}") else ""
  start = db.room.clock().describe(booked.start())
  "Your load on {start} now has {describe_run(db, moved.wash)}{drying}."
}

fn describe_run(db: State, run: Run) -> Text {
  name = db.machines.get(run.machine_id)?.name else "a machine"
  "{name} at {db.room.clock().describe_time(run.start)}"
}

const listed_in_warning = 6

// Refuses a change that cancels loads, with a warning that says which. To go ahead, the caretaker
// sends that warning back. If more has been booked since, it no longer matches, and they're asked
// again.
pub fn check_agreed(db: State, staff: Staff, canceled: [Load], agreed_warning: Str) {
  if canceled.is_empty() { return }
  clock = db.room.clock()
  var warning = "This cancels {canceled.size.with_noun("load", "loads")} that can't be moved:"
  for load in canceled[..min(canceled.size, listed_in_warning)] {
    warning += "\n{oversight.owner_of(db, staff, load)}, {clock.describe(load.slot.start())}"
  }

  if canceled.size > listed_in_warning {
    warning += "\nand {canceled.size - listed_in_warning} more"
  }

  if warning != agreed_warning { fail calls.invalid(warning).with_code("cancels_loads") }
}
