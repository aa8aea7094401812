// The rules in NOTES.md about what's saved. They run after every change, whichever mutation, job or
// sign-up made it. If one is broken, nothing is saved.
part of state

pub State is saved_state.Stored {
  keeps_members = true
  keeps_jobs = true
  staff_role = Role.caretaker.rank()  // The lowest rank for an export that takes `Staff`.

  fn rules(before: State, after: State, edit tx: Tx) {
    // A new table won't compile until it's listed here, as a reminder to give it rules.
    State { room: _, profiles: _, machines: _, loads: _, notices: _, closures: _ } = after
    (is_caretaker, now) = (tx.role >= Role.caretaker.rank(), minute_of(tx.now))

    kept_profiles = tx.keeps_rule(
      "only a caretaker can set someone else's profile",
      is_caretaker or only_own_profile(before, after, tx.user_id),
    )
    proved require kept_profiles

    kept_room = tx.keeps_rule(
      "only a caretaker can change the room or its machines",
      is_caretaker or (after.room == before.room and has_same_machines(before, after)),
    )
    proved require kept_room

    kept_closures = tx.keeps_rule(
      "only a caretaker can change closures",
      is_caretaker or has_same_closures(before, after),
    )
    proved require kept_closures

    kept_own_name = tx.keeps_rule(
      "only a resident can book, and only in their own name",
      in_own_name(before, after, tx.user_id, tx.role),
    )
    proved require kept_own_name

    kept_own_loads = tx.keeps_rule(
      "only its owner or a caretaker can change a load",
      is_caretaker or only_own_loads(before, after, tx.user_id),
    )
    proved require kept_own_loads

    kept_owners = tx.keeps_rule("a load keeps its owner", owners_stay(before, after))
    proved require kept_owners

    kept_told = tx.keeps_rule(
      "whoever has a load changed for them is told",
      owners_are_told(before, after, tx.user_id),
    )
    proved require kept_told

    kept_notices = tx.keeps_rule(
      "nobody dismisses someone else's notice",
      only_own_notices(before, after, tx.user_id),
    )
    proved require kept_notices

    kept_waits = tx.keeps_rule("a load isn't booked to wait too long", new_waits_fit(before, after))
    proved require kept_waits

    kept_lower_limit = tx.keeps_rule(
      "a lower limit leaves no load waiting too long",
      old_waits_fit(before, after, now),
    )
    proved require kept_lower_limit

    kept_whole =
      tx.keeps_rule("a wash and its drying stay together", loads_stay_whole(before, after))
    proved require kept_whole

    kept_begun =
      tx.keeps_rule("what has begun is left to finish", begun_runs_stay(before, after, now))
    proved require kept_begun

    kept_cycles = tx.keeps_rule(
      "a new run is a cycle of a working machine, and is still to come",
      all_new_runs(
        before,
        after,
        (run, kind) => now < run.start and after.has_machine_for(run, kind),
      ),
    )
    proved require kept_cycles

    kept_machines = tx.keeps_rule(
      "a load that hasn't begun is never left without its machines",
      loads_keep_machines(before, after, now),
    )
    proved require kept_machines

    kept_out_of_closures = tx.keeps_rule(
      "nothing is booked or moved into a closure",
      all_new_runs(before, after, (run, _) => after.has_no_closure_for(run)),
    )
    proved require kept_out_of_closures

    kept_closures_empty = tx.keeps_rule(
      "a load that hasn't begun is never left in a closure",
      closures_are_empty(before, after, now),
    )
    proved require kept_closures_empty

    kept_needed = tx.keeps_rule(
      "a machine isn't removed until its runs are done",
      needed_machines_stay(before, after, now),
    )
    proved require kept_needed

    // These two rest on the time zone's tables, which the proofs don't look into.
    tx.guard_rule(
      "a new run is in opening hours",
      all_new_runs(before, after, (run, _) => after.is_in_opening_hours(run)),
    )
    tx.guard_rule(
      "a load that hasn't begun is never left in closed hours",
      loads_keep_hours(before, after, now),
    )

    tx.guard_rule("whoever has a load stranded is told", stranded_are_told(before, after, now))
    tx.guard_rule("whoever can go ahead again is told", cleared_are_told(before, after, now))
    tx.guard_rule("nobody books more loads than the limit", within_limit(before, after, now))
    tx.guard_rule("a closure's machine is listed", closures_have_machines(before, after))
    tx.guard_rule("no two machines have the same name", names_differ(before, after))

    // `invariants` would refuse a double booking, and this proves that no change ever tries one.
    if not tx.skips_proof {
      proved require if before.has_no_clashes() { after.has_no_clashes() }
    }
  }

  fn invariants(before: State, after: State, edit checks: saved_state.Checks) {
    are_apart = after.loads.all_changes(before.loads, (id, _, new_load) => {
      load = new_load else return true
      not after.has_clash(id, load.slot)
    })

    checks.guard_rule("no machine is booked twice", are_apart)
  }
}

// ## Who may change what

fn only_own_profile(before: State, after: State, user_id: Str) -> Bool {
  after.profiles.all_changes(before.profiles, (id, _, _) => id == user_id)
}

fn is_same_room(before: State, after: State) -> Bool {
  after.room == before.room
    and has_same_machines(before, after)
    and has_same_closures(before, after)
}

fn has_same_closures(before: State, after: State) -> Bool {
  after.closures.all_changes(before.closures, (_, _, _) => false)
}

fn has_same_machines(before: State, after: State) -> Bool {
  after.machines.all_changes(before.machines, (_, _, _) => false)
}

fn in_own_name(before: State, after: State, user_id: Str, rank: Int) -> Bool {
  is_let_in = rank >= Role.resident.rank()
  after.loads.all_new_values(before.loads, load => load.owner_id, id => id == user_id and is_let_in)
}

fn only_own_loads(before: State, after: State, user_id: Str) -> Bool {
  after.loads.all_old_rows(before.loads, load => load.owner_id == user_id)
}

fn owners_stay(before: State, after: State) -> Bool {
  after.loads.all_changes(before.loads, (_, old_load, new_load) => {
    (some(was), some(load)) = (old_load, new_load) else return true
    load.owner_id == was.owner_id
  })
}

fn owners_are_told(before: State, after: State, user_id: Str) -> Bool {
  after.loads.all_changes(before.loads, (id, old_load, _) => {
    was = old_load else return true
    was.owner_id == user_id or has_new_notice(before, after, was.owner_id, id)
  })
}

fn stranded_are_told(before: State, after: State, now: Minute) -> Bool {
  is_same_room(before, after)
    or after.stranded_since(before, now)
      .all(((id, load)) => has_new_notice(before, after, load.owner_id, id))
}

fn cleared_are_told(before: State, after: State, now: Minute) -> Bool {
  is_same_room(before, after)
    or after.cleared_since(before, now)
      .all(((id, load)) => has_new_notice(before, after, load.owner_id, id))
}

fn has_new_notice(before: State, after: State, owner_id: Text, load_id: Text) -> Bool {
  claim result == after.has_told_since(before, owner_id, load_id)

  theirs = after.notices.all().under(owner_id).to_list()
  theirs.any(((key, stored)) => not before.notices.has(key) and tells_of(stored, owner_id, load_id))
}

fn only_own_notices(before: State, after: State, user_id: Str) -> Bool {
  after.notices.all_changes(
    before.notices,
    (key, old_notice, _) => old_notice is none or key.0 == user_id,
  )
}

// ## What may be booked

// The longest wait takes two rules, since either a load or the limit can change.
fn new_waits_fit(before: State, after: State) -> Bool {
  limit = after.room.longest_wait
  after.loads.all_new_values(before.loads, load => load.slot, it => 0 <= it.wait() <= limit)
}

fn old_waits_fit(before: State, after: State, now: Minute) -> Bool {
  after.room.longest_wait >= before.room.longest_wait or after.late_dryings(now).is_empty()
}

fn loads_stay_whole(before: State, after: State) -> Bool {
  after.loads.all_changes(before.loads, (_, old_load, new_load) => {
    (some(was), some(load)) = (old_load, new_load) else return true
    load.slot.is_dried() == was.slot.is_dried()
  })
}

// A load that has begun can be given back or canceled, but not as part of a change to the room, its
// machines or its closures.
fn begun_runs_stay(before: State, after: State, now: Minute) -> Bool {
  after.loads.all_changes(before.loads, (_, old_load, new_load) => {
    was = old_load?.slot else return true
    if now < was.wash.start { return true }
    booked = new_load?.slot else return is_same_room(before, after)
    if booked.wash != was.wash { return false }
    booked.dry == was.dry
      or (was.dry is some(dry)
        and (before.can_move_drying(dry, now) or after.can_move_drying(dry, now)))
  })
}

// Tests each wash or drying that the change has booked or moved.
fn all_new_runs(before: State, after: State, is_allowed: fn(Run, Kind) -> Bool) -> Bool {
  washes_fit = after.loads.all_new_values(
    before.loads,
    load => load.slot.wash,
    wash => is_allowed(wash, :washer),
  )
  dryings_fit = after.loads.all_new_values(
    before.loads,
    load => load.slot.dry,
    drying => drying.map(dry => is_allowed(dry, :dryer)) else true,
  )
  washes_fit and dryings_fit
}

// Like the wait, the machines and the hours can change under a load that's already booked.
fn loads_keep_machines(before: State, after: State, now: Minute) -> Bool {
  has_same_machines(before, after) or after.unfinished_loads(now).all(((_, load)) => {
    load.slot.start() <= now or after.can_run(load.slot) or not before.can_run(load.slot)
  })
}

fn State.can_run(self, booked: Slot) -> Bool {
  claim result
    == (@is_cycle_of(booked.wash, :washer)
      and (booked.dry is not some(dry) or @is_cycle_of(dry, :dryer)))

  @has_machine_for(booked.wash, :washer)
    and (booked.dry is not some(dry) or @has_machine_for(dry, :dryer))
}

fn loads_keep_hours(before: State, after: State, now: Minute) -> Bool {
  (after.room.zone == before.room.zone and after.room.week == before.room.week)
    or after.unfinished_loads(now).all(((_, load)) => {
      load.slot.start() <= now
        or load.slot.runs()
          .all(run => after.is_in_opening_hours(run) or not before.is_in_opening_hours(run))
    })
}

fn closures_are_empty(before: State, after: State, now: Minute) -> Bool {
  after.closures.all_changes(before.closures, (_, _, new_closure) => {
    closure = new_closure else return true
    after.unfinished_loads(now).all(((_, load)) => {
      load.slot.start() <= now or load.slot.runs().all(run => not closure.blocks(run))
    })
  })
}

fn needed_machines_stay(before: State, after: State, now: Minute) -> Bool {
  after.machines.all_changes(before.machines, (id, _, kept) => {
    kept is not none or after.unfinished_loads(now).all(((_, load)) => {
      load.slot.runs().all(run => run.machine_id != id or run.end <= now)
    })
  })
}

fn closures_have_machines(before: State, after: State) -> Bool {
  is_same_room(before, after) or after.closures.all()
    .values()
    .all(closure => { closure.machine_id is not some(id) or after.machines.has(id) })
}

// A plan that's confirmed names its machines, so this also keeps it from meaning two things.
fn names_differ(before: State, after: State) -> Bool {
  after.machines.all_new_values(
    before.machines,
    it => it.name,
    name => {
      wanted = machine.name_key(name)
      after.machines.all().values().count(it => machine.name_key(it.name) == wanted) == 1
    },
  )
}

fn within_limit(before: State, after: State, now: Minute) -> Bool {
  after.loads.all_new_values(
    before.loads,
    load => load.owner_id,
    id => after.loads_of(id, now).size <= after.room.load_limit,
  )
}

// Whether any load but the one with this id has one of the slot's machines at the same time.
fn State.has_clash(self, id: Str, wanted: Slot) -> Bool {
  @loads_during(wanted.span())
    .any(((other_id, other)) => other_id != id and other.slot.clashes_with(wanted))
}
