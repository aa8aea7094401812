// Brings the booked loads into line after a caretaker has changed a machine, the room or a closure.
//
// A *misfit* is a load that has to move if it can. A load is *wet* while its wash has begun and its
// drying may still move. A wet one that was a misfit even before the change had *lost its place*,
// and any other misfit is *displaced* by the change. *Stranded* only ever means "Needs help", which
// snags.stet decides.
part dryings
part fair_moves

import server/backend { Tx }
import ./cause { Cause, dryer_is_free }
import ./dryer_turns { WetLoad }
import ./load_news
import ./slot { Run, Slot }
import ./span { Minute, Span, minute_of }
import ./state { Load, State, longest_load }
import ./warnings { Losses }

// A resident planned their day around their load, so it's never put off by more than this.
const longest_delay = 30

// Makes the moves and sends the notices that follow a caretaker's edit of the state that there was
// `before`. The caretaker still has to agree to the losses, or else none of it is saved.
pub fn settle(edit db: State, edit tx: Tx, before: State, cause: Cause) -> Losses {
  canceled = refit_loads(edit db, edit tx, before, cause)

  // This follows the moves, so that nobody is asked to check a load that has just been canceled.
  if db.room.zone != before.room.zone {
    load_news.tell_if_clock_moved(edit db, edit tx, cause.old_clock)
  }

  // Only now is it known who is stranded. They're told last, so that it's their latest news.
  load_news.tell_cleared(edit db, edit tx, before, cause)
  stranded = db.stranded_since(before, minute_of(tx.now))
  load_news.tell_stranded(edit db, edit tx, stranded, cause)
  Losses { canceled, stranded, old_clock: cause.old_clock }
}

// Moves each load that no longer fits, or else cancels it, and tells its owner the `cause`. Returns
// the ones that were canceled.
fn refit_loads(edit db: State, edit tx: Tx, before: State, cause: Cause) -> List<Load> {
  claim db.is_safe_since(old db) and db.only_moves_since(old db)
  claim db.has_sound_runs_since(old db, minute_of((old tx).now))
  claim db.has_told_all_since(old db)
  claim moves_fairly(old db, db, minute_of((old tx).now), cause.reopened)
  claim only_lacks(old db, db, result, [])
  claim can_host_all_unbegun(db, minute_of((old tx).now))
  claim leaves_no_dryer_idle(db, minute_of((old tx).now))

  now = minute_of(tx.now)
  misfits = misfits_among(db, db.unfinished_loads(now), now, cause.reopened)
  unbegun = misfits.filter(((_, load)) => now < load.slot.start())
  displaced_wet = misfits.filter(((_, load)) => {
    load.slot.start() <= now and still_fits(before, load.slot, now)
  })

  // Their old times are freed first, so that they don't stand in each other's way.
  for done, (id, _) in unbegun {
    invariant db.is_safe_since(old db) and db.only_moves_since(old db)
    invariant db.has_sound_runs_since(old db, now)
      and owes_notices_only_for(old db, db, unbegun, now)
    invariant moves_fairly(old db, db, now, cause.reopened) and only_lacks(old db, db, [], unbegun)
    invariant every it in displaced_wet { db.loads.row(it.0) == it.1 }
    invariant every other_id: Text {
      if db.loads.row(other_id) is some(other) and now < other.slot.wash.start {
        db.can_host_slot(other.slot)
          or any i in done..unbegun.size { unbegun[i] == (other_id, other) }
      }
    }

    db.loads.remove(id)
  }

  move_dryings(edit db, edit tx, displaced_wet, unbegun, cause)
  var canceled = List<Load>()
  for done, (id, load) in unbegun {
    invariant db.is_safe_since(old db) and db.only_moves_since(old db)
    invariant db.has_sound_runs_since(old db, now) and can_host_all_unbegun(db, now)
    invariant owes_notices_only_for(old db, db, unbegun[done..], now)
    invariant moves_fairly(old db, db, now, cause.reopened)
    invariant only_lacks(old db, db, canceled, unbegun[done..])

    spec earlier = db

    // It takes the times of a load whose turn is still to come only if it has no other place.
    spared = runs_near(unbegun[done + 1..], load.slot)
    found = nearby_slot(db, load.slot, spared) else nearby_slot(db, load.slot, [])
    if found is some(moved) {
      move_load(edit db, edit tx, id, load, moved, cause)
    } else {
      load_news.tell_canceled(edit db, edit tx, id, load, cause.reason, cause.old_clock)
      canceled.push(load)
    }

    prove db.is_safe_since(earlier)
    proof pays_next_notice(old db, earlier, db, unbegun, done, now)
  }

  // No neighbor is bumped for a drying that had already lost its place, so it gets what's left.
  rescue(edit db, edit tx, displaced_wet, cause)
  canceled
}

// After a caretaker's change that displaces no load, this moves the dryings that had lost their
// place, wherever a dryer is free.
pub fn rescue_dryings(edit db: State, edit tx: Tx) {
  claim db.is_safe_since(old db) and db.only_moves_since(old db)
  claim db.has_sound_runs_since(old db, minute_of((old tx).now))
  claim db.has_told_all_since(old db)
  claim moves_fairly(old db, db, minute_of((old tx).now), reopened: none)
    and db.keeps_loads_of(old db)
  claim leaves_no_dryer_idle(db, minute_of((old tx).now))

  rescue(edit db, edit tx, [], Cause { reason: dryer_is_free, old_clock: db.room.clock() })
}

// In order of start.
fn misfits_among(
  db: State,
  loads: [(Text, Load)],
  now: Minute,
  reopened: Text?,
) -> List<(Text, Load)> {
  misfits = loads.filter(((_, load)) => {
    is_owed_a_cycle(load.slot, now, reopened) or not still_fits(db, load.slot, now)
  })

  misfits.sorted_by(((_, load)) => load.slot.start())
}

// A wash that has begun stays as it was booked, and so does a drying that's running.
fn still_fits(db: State, booked: Slot, now: Minute) -> Bool {
  claim if result and now < booked.wash.start { db.can_host_slot(booked) }
  claim result or now < booked.wash.start or has_drying_to_come(db, booked, now)
  claim if needs_dryer(db, booked, now) { not result }

  if now < booked.wash.start and not db.allows(booked.wash, :washer) { return false }
  dry = booked.dry else return true
  if not db.can_move_drying(dry, now) { return true }
  db.allows(dry, :dryer) and booked.wait() <= db.room.longest_wait
}

// Its dryer is back, but part of its cycle is gone, so it gets a try at a whole one.
fn is_owed_a_cycle(booked: Slot, now: Minute, reopened: Text?) -> Bool {
  booked.dry is some(dry) and reopened == dry.machine_id and dry.start <= now < dry.end
}

fn move_load(edit db: State, edit tx: Tx, id: Text, load: Load, moved: Slot, cause: Cause) {
  db.loads.put(id, load.moved_to(moved))
  load_news.tell_moved(edit db, edit tx, id, load, moved, cause)
}

// The runs that could be in the way of this slot once it's moved. The loads are in order of start.
fn runs_near(loads: [(Text, Load)], booked: Slot) -> List<Run> {
  end = booked.start() + longest_delay + longest_load
  count = loads.partition_point(((_, load)) => load.slot.start() < end)
  loads[..count].flat_map(((_, load)) => load.slot.runs())
}

// It keeps clear of the `spared` runs, as well as of those that are booked.
fn nearby_slot(db: State, booked: Slot, spared: [Run]) -> Slot? {
  claim if result is some(found) { db.can_book(found) and found.is_dried() == booked.is_dried() }
  claim if result is some(found) {
    db.can_host_slot(found) and 0 <= found.wash.start - booked.wash.start <= 30
  }

  latest = booked.start() + longest_delay
  var laundry = db.planner_for(Span { start: booked.start(), end: latest + longest_load })
  laundry.taken.extend(spared)
  found = try laundry.earliest(booked.is_dried())
  if found.start() <= latest { found } else { none }
}
