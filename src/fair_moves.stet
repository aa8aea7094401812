// What the claims about moving loads are stated in. None of this is run.
part of refit

// All that the saved rules need to know, after a caretaker has changed a machine, the
// room or a closure.
pub spec fn is_settled(before: State, after: State, now: Minute) -> Bool {
  edited = State { ..after, loads: before.loads }
  after.is_safe_since(edited)
    and after.has_sound_runs_since(edited, now)
    and after.only_moves_since(before)
    and after.has_told_all_since(before)
    and all_have_machines(after, now)
    and leaves_begun_loads(before, after, now)
    and every id: Text {
      before.machines.row(id) is none or after.machines.row(id) is not none
    }
}

// Each load that has begun keeps its wash, and any drying that's over or has been running all
// along.
spec fn leaves_begun_loads(before: State, after: State, now: Minute) -> Bool {
  every id: Text {
    if before.loads.row(id) is some(was) and was.slot.wash.start <= now {
      after.loads.row(id) is some(load)
        and load.slot.wash == was.slot.wash
        and (load.slot.dry == was.slot.dry
          or has_drying_to_come(before, was.slot, now, none)
          or has_drying_to_come(after, was.slot, now, none))
    }
  }
}

// Each load is either moved fairly, if at all, or else hadn't begun and is gone.
spec fn moves_fairly(before: State, after: State, now: Minute, reopened: Text?) -> Bool {
  every id: Text {
    if before.loads.row(id) is some(was) {
      if after.loads.row(id) is some(load) {
        is_fair_move(before, was.slot, load.slot, now, reopened)
      } else {
        now < was.slot.wash.start
      }
    }
  }
}

// It starts no sooner and at most 30 minutes later, and neither a wash that has begun nor a drying
// that's running or over is altered.
spec fn is_fair_move(db: State, was: Slot, moved: Slot, now: Minute, reopened: Text?) -> Bool {
  0 <= moved.wash.start - was.wash.start <= 30
    and (now < was.wash.start or moved.wash == was.wash)
    and (has_drying_to_come(db, was, now, reopened) or moved.dry == was.dry)
}

// A drying on a dryer that has only just been `reopened` isn't running yet.
spec fn has_drying_to_come(db: State, booked: Slot, now: Minute, reopened: Text?) -> Bool {
  booked.dry is some(dry)
    and (not db.is_running_or_over(dry, now) or (reopened == dry.machine_id and now < dry.end))
}

// Each load that's gone is in one of these lists.
spec fn only_lacks(before: State, after: State, canceled: [Load], pending: [(Text, Load)]) -> Bool {
  every id: Text {
    if before.loads.row(id) is some(was) and after.loads.row(id) is none {
      canceled.has(was) or pending.has((id, was))
    }
  }
}

pub spec fn cancels_nothing(before: State, after: State) -> Bool {
  every id: Text {
    if before.loads.row(id) is not none { after.loads.row(id) is not none }
  }
}

// Each load that has changed has its notice, or else hasn't begun and is still `pending`.
spec fn owes_notices_only_for(
  before: State,
  after: State,
  pending: [(Text, Load)],
  now: Minute,
) -> Bool {
  are_told = every id: Text {
    if before.loads.row(id) is some(was) and after.loads.row(id) != was {
      after.has_told_since(before, was.owner_id, id)
        or (now < was.slot.wash.start and pending.has((id, was)))
    }
  }

  are_told and after.keeps_notices_of(before)
}

// Every load that hasn't begun has whole cycles of working machines, outside any closure.
spec fn all_have_machines(db: State, now: Minute) -> Bool {
  every id: Text {
    if db.loads.row(id) is some(load) and now < load.slot.wash.start {
      db.has_machines_for(load.slot)
    }
  }
}

// Dealing with one pending load takes it off the list.
proof fn pays_next_notice(
  first: State,
  second: State,
  third: State,
  pending: [(Text, Load)],
  done: Size,
  now: Minute,
) {
  require done < pending.size and owes_notices_only_for(first, second, pending[done..], now)
  require third.keeps_notices_of(second)
    and third.loads.differs_only_at(second.loads, pending[done].0)
  require third.has_told_since(second, pending[done].1.owner_id, pending[done].0)
    or (pending[done].1.slot.wash.start <= now and identical(third.loads, second.loads))
  require first.loads.row(pending[done].0) == pending[done].1
  claim owes_notices_only_for(first, third, pending[done + 1..], now)
}
