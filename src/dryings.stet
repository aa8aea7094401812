// Finds dryers for wet loads whose dryings no longer fit.
part of refit

// Moves the `wet` loads' dryings, all at once, since one may take another's time. They come before
// the `unbegun` loads, which are out of the book until their own turns.
fn move_dryings(
  edit db: State,
  edit tx: Tx,
  wet: [(Text, Load)],
  unbegun: [(Text, Load)],
  cause: Cause,
) {
  proved require every (id, load) in wet {
    db.loads.row(id) == load and is_wet(db, load.slot, minute_of(tx.now), cause.reopened)
  }

  claim only_moves_dryings(old db, db, minute_of((old tx).now), cause.reopened)

  now = minute_of(tx.now)
  plan = plan_dryings(db, wet, unbegun, now)
  for done, (id, load) in wet {
    invariant follows_plan(old db, db, wet[..done], plan)
    invariant db.has_sound_runs_since(old db, now) and db.has_told_all_since(old db)

    moved = Slot { ..load.slot, dry: plan[done] }
    prove db.is_sound(moved, (old db).loads.row(id)?.slot, now)
    if moved != load.slot { move_load(edit db, edit tx, id, load, moved, cause) }
  }

  proof plan_books_nothing_twice(old db, db, wet, plan, now)
}

// The drying that each `wet` load ends up with, which is the one that it has if it gets no other.
fn plan_dryings(db: State, wet: [(Text, Load)], unbegun: [(Text, Load)], now: Minute) -> List<Run> {
  claim is_drying_plan(db, wet, result, now)

  booked = dryings_of(wet)
  waiting = List.filled_by(wet.size, turn => {
    (id, load) = wet[turn]
    spared = runs_near(unbegun, load.slot)

    // It takes the times of a load whose turn is still to come only if it has no other place.
    choices = free_dryings(db, id, load, now, booked)
      .sorted_by(run => (run.clashes_with_any(booked[turn + 1..]), run.clashes_with_any(spared)))
    WetLoad { booked: booked[turn], choices }
  })

  dryer_turns.share_out(waiting)
}

fn dryings_of(wet: [(Text, Load)]) -> List<Run> {
  wet.map(((_, load)) => load.slot.dry else panic("only its drying can be displaced"))
}

// Moves the dryings of wet misfits until none has a free dryer. Each move frees a booking, so those
// that were passed over get another try. The loads that this change has `displaced` go first.
fn rescue(edit db: State, edit tx: Tx, displaced: [(Text, Load)], cause: Cause) {
  claim only_moves_dryings(old db, db, minute_of((old tx).now), cause.reopened)
  claim leaves_no_dryer_idle(db, minute_of((old tx).now))

  now = minute_of(tx.now)
  while next_rescue(db, displaced, now, cause.reopened) is some((id, load, dry)) {
    invariant only_moves_dryings(old db, db, now, cause.reopened)

    move_load(edit db, edit tx, id, load, Slot { ..load.slot, dry }, cause)
    prove db.is_safe_since(old db)
  }
}

fn next_rescue(
  db: State,
  displaced: [(Text, Load)],
  now: Minute,
  reopened: Text?,
) -> (Text, Load, Run)? {
  claim if result is some((id, load, dry)) {
    db.loads.row(id) == load
      and is_wet(db, load.slot, now, reopened)
      and could_dry(db, id, load.slot.wash, dry, now, [])
  } else {
    leaves_no_dryer_idle(db, now)
  }

  misfits = misfits_among(db, db.loads_during(Span { start: now, end: now + 1 }), now, reopened)
  in_turn = misfits.sorted_by(it => not displaced.has(it))
  prove every id: Text {
    if db.loads.row(id) is some(load) and needs_dryer(db, load.slot, now) {
      in_turn.has((id, load))
    }
  }

  for done, (id, load) in in_turn {
    invariant every i in 0..done {
      not has_free_dryer(db, in_turn[i].0, in_turn[i].1.slot.wash, now)
    }

    if free_dryings(db, id, load, now, []).first() is some(dry) { return (id, load, dry) }
  }

  none
}

// Every whole cycle that these wet clothes could have in time, if the `freed` runs weren't booked.
// The best comes first.
fn free_dryings(db: State, id: Text, load: Load, now: Minute, freed: [Run]) -> List<Run> {
  claim every dry in result { could_dry(db, id, load.slot.wash, dry, now, freed) }
  claim if has_free_dryer(db, id, load.slot.wash, now) { not result.is_empty() }

  washed = load.slot.wash.end
  period = drying_period(load.slot.wash, now)
  var laundry = db.planner_for(period, ignored: id)
  laundry.taken.retain(run => not freed.has(run))
  prove every dry: Run {
    if is_free_drying(db, id, load.slot.wash, dry, now) { laundry.offers(dry, :dryer) }
  }

  // Its owner may not be back before the start that they chose, so a sooner one is a last resort.
  wanted = load.chosen_dry_start else period.start
  laundry.runs_until(:dryer, washed + db.room.longest_wait)
    .sorted_by(run => (run.start < wanted, (run.start - wanted).abs(), run.end))
}

fn drying_period(wash: Run, now: Minute) -> Span {
  start = max(wash.end, now + 1)
  Span { start, end: start + longest_load }
}
