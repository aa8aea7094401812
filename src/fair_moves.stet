// What the claims about moving loads are stated in. None of this is run.
part of refit

// All that the saved rules need to know, after a caretaker has changed a machine, the
// room or a closure.
pub spec fn is_settled(before: State, after: State, now: Minute) -> Bool {
  edited = State { ..after, loads: before.loads }
  after.is_safe_since(edited)
    and after.has_sound_runs_since(edited, now)
    and after.only_moves_since(before)
    and after.has_told_all_since(before)
    and can_host_all_unbegun(after, now)
    and leaves_begun_loads(before, after, now)
    and every id: Text {
      before.machines.row(id) is none or after.machines.row(id) is not none
    }
}

// Each load that has begun keeps its wash, and any drying that's over or has been running all
// along.
spec fn leaves_begun_loads(before: State, after: State, now: Minute) -> Bool {
  every id: Text {
    if before.loads.row(id) is some(was) and was.slot.wash.start <= now {
      after.loads.row(id) is some(load)
        and load.slot.wash == was.slot.wash
        and (load.slot.dry == was.slot.dry
          or has_drying_to_come(before, was.slot, now)
          or has_drying_to_come(after, was.slot, now))
    }
  }
}

// Each load is either moved fairly, if at all, or else hadn't begun and is gone.
spec fn moves_fairly(before: State, after: State, now: Minute, reopened: Text?) -> Bool {
  every id: Text {
    if before.loads.row(id) is some(was) {
      if after.loads.row(id) is some(load) {
        is_fair_move(before, was.slot, load.slot, now, reopened)
      } else {
        now < was.slot.wash.start
      }
    }
  }
}

// It starts no sooner and at most 30 minutes later, and neither a wash that has begun nor a drying
// that's running or over is altered.
spec fn is_fair_move(db: State, was: Slot, moved: Slot, now: Minute, reopened: Text?) -> Bool {
  0 <= moved.wash.start - was.wash.start <= 30
    and (now < was.wash.start or moved.wash == was.wash)
    and (may_move_drying(db, was, now, reopened) or moved.dry == was.dry)
}

spec fn has_drying_to_come(db: State, booked: Slot, now: Minute) -> Bool {
  booked.dry is some(dry) and not db.is_running_or_over(dry, now)
}

// A drying on a dryer that has only just been `reopened` isn't running yet either.
spec fn may_move_drying(db: State, booked: Slot, now: Minute, reopened: Text?) -> Bool {
  has_drying_to_come(db, booked, now)
    or (booked.dry is some(dry) and reopened == dry.machine_id and now < dry.end)
}

// Its wash has begun, and its drying may still move.
spec fn is_wet(db: State, booked: Slot, now: Minute, reopened: Text?) -> Bool {
  booked.wash.start <= now and may_move_drying(db, booked, now, reopened)
}

// Nothing has changed but the dryings of wet loads, which are safely moved, with notices.
spec fn only_moves_dryings(before: State, after: State, now: Minute, reopened: Text?) -> Bool {
  keeps_the_rest = every id: Text {
    if before.loads.row(id) is some(was) {
      after.loads.row(id) is some(load)
        and (load == was
          or (load.slot.wash == was.slot.wash and is_wet(before, was.slot, now, reopened)))
    }
  }

  keeps_the_rest
    and after.is_safe_since(before)
    and after.only_moves_since(before)
    and after.has_sound_runs_since(before, now)
    and after.has_told_all_since(before)
}

// It's a whole cycle that's still to come and is within the longest wait, and no other load has
// that dryer then, apart from in the `freed` runs.
spec fn could_dry(db: State, id: Text, wash: Run, dry: Run, now: Minute, freed: [Run]) -> Bool {
  is_untaken = every other_id: Text {
    if other_id != id and db.loads.row(other_id) is some(other) {
      (freed.has(other.slot.wash) or not other.slot.wash.clashes_with(dry))
        and (other.slot.dry is not some(taken) or freed.has(taken) or not taken.clashes_with(dry))
    }
  }

  is_untaken
    and db.can_host(dry, :dryer)
    and now < dry.start
    and 0 <= dry.start - wash.end <= db.room.longest_wait
}

// Each of these loads keeps its drying, or has one that only the others' old ones are in the way
// of.
spec fn is_drying_plan(db: State, wet: [(Text, Load)], plan: [Run], now: Minute) -> Bool {
  plan.size == wet.size and every i, (id, load) in wet {
    (load.slot.dry == plan[i] or could_dry(db, id, load.slot.wash, plan[i], now, dryings_of(wet)))
      and every j in 0..i { not plan[i].clashes_with(plan[j]) }
  }
}

// The loads that are `done` have the dryings in the plan, and all else is as it was.
spec fn follows_plan(before: State, after: State, done: [(Text, Load)], plan: [Run]) -> Bool {
  after.only_moves_since(before) and identical(after.room, before.room) and every id: Text {
    if before.loads.row(id) is some(was) {
      after.loads.row(id) is some(load)
        and load.slot.wash == was.slot.wash
        and ((load == was and every it in done { it.0 != id })
          or any i in 0..done.size { done[i].0 == id and load.slot.dry == plan.get(i) })
    }
  }
}

// A dryer may be booked twice while a plan is being carried out, but not once it has been.
proof fn plan_books_nothing_twice(
  before: State,
  after: State,
  wet: [(Text, Load)],
  plan: [Run],
  now: Minute,
) {
  require every (id, load) in wet { before.loads.row(id) == load and load.slot.is_dried() }
  require is_drying_plan(before, wet, plan, now) and follows_plan(before, after, wet, plan)
  claim after.is_safe_since(before)
}

// Its drying may still move, and its dryer, a closure or the hours rule out the time that it has.
spec fn needs_dryer(db: State, booked: Slot, now: Minute) -> Bool {
  booked.wash.start <= now
    and has_drying_to_come(db, booked, now)
    and booked.dry is some(dry)
    and not (db.can_host(dry, :dryer) and db.is_in_opening_hours(dry))
}

spec fn is_free_drying(db: State, id: Text, wash: Run, dry: Run, now: Minute) -> Bool {
  could_dry(db, id, wash, dry, now, [])
    and every hours in db.room.closed_hours_during(drying_period(wash, now)) {
      not hours.overlaps(dry.span())
    }
}

spec fn has_free_dryer(db: State, id: Text, wash: Run, now: Minute) -> Bool {
  any dry: Run { is_free_drying(db, id, wash, dry, now) }
}

// No wet load that needs a dryer is left beside one that's free in time.
spec fn leaves_no_dryer_idle(db: State, now: Minute) -> Bool {
  every id: Text {
    if db.loads.row(id) is some(load) and needs_dryer(db, load.slot, now) {
      not has_free_dryer(db, id, load.slot.wash, now)
    }
  }
}

// Each load that's gone is in one of these lists.
spec fn only_lacks(before: State, after: State, canceled: [Load], pending: [(Text, Load)]) -> Bool {
  every id: Text {
    if before.loads.row(id) is some(was) and after.loads.row(id) is none {
      canceled.has(was) or pending.has((id, was))
    }
  }
}

// Each load that has changed has its notice, or else hasn't begun and is still `pending`.
spec fn owes_notices_only_for(
  before: State,
  after: State,
  pending: [(Text, Load)],
  now: Minute,
) -> Bool {
  are_told = every id: Text {
    if before.loads.row(id) is some(was) and after.loads.row(id) != was {
      after.has_told_since(before, was.owner_id, id)
        or (now < was.slot.wash.start and pending.has((id, was)))
    }
  }

  are_told and after.keeps_notices_of(before)
}

// Every load that hasn't begun has whole cycles of working machines, outside any closure.
spec fn can_host_all_unbegun(db: State, now: Minute) -> Bool {
  every id: Text {
    if db.loads.row(id) is some(load) and now < load.slot.wash.start { db.can_host_slot(load.slot) }
  }
}

// Dealing with one pending load takes it off the list.
proof fn pays_next_notice(
  first: State,
  second: State,
  third: State,
  pending: [(Text, Load)],
  done: Size,
  now: Minute,
) {
  require done < pending.size and owes_notices_only_for(first, second, pending[done..], now)
  require third.keeps_notices_of(second)
    and third.loads.differs_only_at(second.loads, pending[done].0)
  require third.has_told_since(second, pending[done].1.owner_id, pending[done].0)
  require first.loads.row(pending[done].0) == pending[done].1
  claim owes_notices_only_for(first, third, pending[done + 1..], now)
}
