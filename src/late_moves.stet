// What the claims about putting a load off are stated in. None of this is run.
part of running_late

// Each cycle that hasn't started is exactly `delay` later, there is one, and a wash that has
// started is as it was.
spec fn is_put_off(was: Slot, moved: Slot, delay: Int, now: Minute) -> Bool {
  is_wash_right = if now < was.wash.start {
    moved.wash.start == was.wash.start + delay
  } else {
    moved.wash == was.wash
  }

  is_wash_right and match (was.dry, moved.dry) {
    (some(old_dry), some(dry)) => now < old_dry.start and dry.start == old_dry.start + delay
    (none, none) => now < was.wash.start
    else => false
  }
}

// The machines, the closures, the hours and the other loads all allow this load to have this run.
spec fn can_have(db: State, id: Text, run: Run, kind: Kind) -> Bool {
  db.can_host(run, kind) and db.is_in_opening_hours(run) and is_untaken(db, id, run)
}

spec fn is_untaken(db: State, id: Text, run: Run) -> Bool {
  every other_id: Text {
    if other_id != id and db.loads.row(other_id) is some(other) { not other.slot.blocks(run) }
  }
}

// It's put off by that much, to cycles that it can have, and with no more than the longest wait.
spec fn will_do(db: State, id: Text, was: Slot, moved: Slot, delay: Int, now: Minute) -> Bool {
  is_put_off(was, moved, delay, now)
    and (was.wash.start <= now or can_have(db, id, moved.wash, :washer))
    and (moved.dry is not some(dry) or can_have(db, id, dry, :dryer))
    and moved.wait() <= db.room.longest_wait
}

// The load has each of its machines that it would have in the `other` slot.
spec fn keeps_as_many(was: Slot, moved: Slot, other: Slot) -> Bool {
  (other.wash.machine_id != was.wash.machine_id or moved.wash.machine_id == was.wash.machine_id)
    and (other.dry?.machine_id != was.dry?.machine_id
      or moved.dry?.machine_id == was.dry?.machine_id)
}
