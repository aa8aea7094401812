// The rules in NOTES.md about what's saved. They run after every change, whichever mutation, job or
// sign-up made it. If one is broken, nothing is saved.
part of state

pub State is saved_state.Stored {
  keeps_members = true
  keeps_jobs = true
  staff_role = Role.caretaker.rank()  // The lowest rank for an export that takes `Staff`.

  fn rules(before: State, after: State, edit tx: Tx) {
    // A new table won't compile until it's listed here, as a reminder to give it rules.
    State { room: _, profiles: _, machines: _, loads: _, notices: _ } = after
    (is_caretaker, now) = (tx.role >= Role.caretaker.rank(), minute_of(tx.now))

    kept_profiles = tx.keeps_rule(
      "only a caretaker can set someone else's profile",
      is_caretaker or only_own_profile(before, after, tx.user_id),
    )
    proved require kept_profiles

    kept_room = tx.keeps_rule(
      "only a caretaker can change the room or its machines",
      is_caretaker or is_same_room(before, after),
    )
    proved require kept_room

    kept_own_name = tx.keeps_rule(
      "only a resident can book, and only in their own name",
      in_own_name(before, after, tx.user_id, tx.role),
    )
    proved require kept_own_name

    kept_own_loads = tx.keeps_rule(
      "only its owner or a caretaker can change a load",
      is_caretaker or only_own_loads(before, after, tx.user_id),
    )
    proved require kept_own_loads

    tx.guard_rule(
      "whoever has a load changed for them is told",
      owners_are_told(before, after, tx.user_id),
    )

    kept_notices = tx.keeps_rule(
      "nobody dismisses someone else's notice",
      only_own_notices(before, after, tx.user_id),
    )
    proved require kept_notices

    kept_waits = tx.keeps_rule("a load isn't booked to wait too long", new_waits_fit(before, after))
    proved require kept_waits

    kept_lower_limit = tx.keeps_rule(
      "a lower limit leaves no load waiting too long",
      old_waits_fit(before, after, now),
    )
    proved require kept_lower_limit

    kept_whole =
      tx.keeps_rule("a wash and its drying stay together", loads_stay_whole(before, after))
    proved require kept_whole

    tx.guard_rule(
      "a run is a cycle of a working machine, in opening hours to come",
      new_runs_fit(before, after, now),
    )
    tx.guard_rule("nobody books more loads than the limit", within_limit(before, after, now))

    // `invariants` would refuse a double booking, and this proves that no change ever tries one.
    if not tx.skips_proof {
      proved require if before.has_no_clashes() { after.has_no_clashes() }
    }
  }

  fn invariants(before: State, after: State, edit checks: saved_state.Checks) {
    are_apart = after.loads.all_changes(before.loads, (id, _, new_load) => {
      load = new_load else return true
      not after.has_clash(id, load.slot)
    })

    checks.guard_rule("no machine is booked twice", are_apart)
  }
}

// ## Who may change what

fn only_own_profile(before: State, after: State, user_id: Str) -> Bool {
  after.profiles.all_changes(before.profiles, (id, _, _) => id == user_id)
}

fn is_same_room(before: State, after: State) -> Bool {
  after.room == before.room and after.machines.all_changes(before.machines, (_, _, _) => false)
}

fn in_own_name(before: State, after: State, user_id: Str, rank: Int) -> Bool {
  is_let_in = rank >= Role.resident.rank()
  after.loads.all_new_values(before.loads, load => load.owner_id, id => id == user_id and is_let_in)
}

fn only_own_loads(before: State, after: State, user_id: Str) -> Bool {
  after.loads.all_old_rows(before.loads, load => load.owner_id == user_id)
}

fn owners_are_told(before: State, after: State, user_id: Str) -> Bool {
  after.loads.all_old_rows(before.loads, load => {
    owner = load.owner_id
    owner == user_id or after.notices.count_under(owner) > before.notices.count_under(owner)
  })
}

fn only_own_notices(before: State, after: State, user_id: Str) -> Bool {
  after.notices.all_changes(
    before.notices,
    (key, old_notice, _) => old_notice is none or key.0 == user_id,
  )
}

// ## What may be booked

// The longest wait takes two rules, since either a load or the limit can change.
fn new_waits_fit(before: State, after: State) -> Bool {
  limit = after.room.longest_wait
  after.loads.all_new_values(before.loads, load => load.slot, it => 0 <= it.wait() <= limit)
}

fn old_waits_fit(before: State, after: State, now: Minute) -> Bool {
  after.room.longest_wait >= before.room.longest_wait or after.late_dryings(now).is_empty()
}

fn loads_stay_whole(before: State, after: State) -> Bool {
  after.loads.all_changes(before.loads, (_, old_load, new_load) => {
    (some(was), some(load)) = (old_load, new_load) else return true
    load.slot.is_dried() == was.slot.is_dried()
  })
}

fn new_runs_fit(before: State, after: State, now: Minute) -> Bool {
  washes_fit = after.loads.all_new_values(
    before.loads,
    load => load.slot.wash,
    wash => now < wash.start and after.allows(wash, :washer),
  )
  dryings_fit = after.loads.all_new_values(
    before.loads,
    load => load.slot.dry,
    drying => drying.map(dry => now < dry.start and after.allows(dry, :dryer)) else true,
  )
  washes_fit and dryings_fit
}

fn within_limit(before: State, after: State, now: Minute) -> Bool {
  after.loads.all_new_values(
    before.loads,
    load => load.owner_id,
    id => after.loads_of(id, now).size <= after.room.load_limit,
  )
}

// Whether any load but the one with this id has one of the slot's machines at the same time.
fn State.has_clash(self, id: Str, wanted: Slot) -> Bool {
  @loads_during(wanted.span())
    .any(((other_id, other)) => other_id != id and other.slot.clashes_with(wanted))
}
