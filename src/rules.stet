// The rules in NOTES.md about what's saved. They run after every change, whichever mutation, job or
// sign-up made it. If one is broken, nothing is saved.
part of state

pub State is saved_state.Stored {
  keeps_members = true
  keeps_jobs = true
  staff_role = Role.caretaker.rank()  // The lowest rank for an export that takes `Staff`.

  fn rules(before: State, after: State, edit tx: Tx) {
    // A new table won't compile until it's listed here, as a reminder to give it rules.
    State { room: _, profiles: _, machines: _, loads: _, notices: _ } = after
    check_who_acts(before, after, edit tx)
    check_notices(before, after, edit tx)
    check_waits(before, after, edit tx)
    check_new_runs(before, after, edit tx)
  }

  fn invariants(before: State, after: State, edit checks: saved_state.Checks) {
    are_apart = after.loads.all_changes(before.loads, (id, _, new_load) => {
      load = new_load else return true
      not after.has_clash(id, load.slot)
    })

    checks.guard_rule("no machine is booked twice", are_apart)
  }
}

fn check_who_acts(before: State, after: State, edit tx: Tx) {
  is_caretaker = tx.role >= Role.caretaker.rank()

  only_own_profile = after.profiles.all_changes(before.profiles, (id, _, _) => id == tx.user_id)
  tx.guard_rule("only a caretaker can set someone else's profile", only_own_profile or is_caretaker)

  same_machines = after.machines.all_changes(before.machines, (_, _, _) => false)
  same_room = same_machines and after.room == before.room
  tx.guard_rule("only a caretaker can change the room or its machines", same_room or is_caretaker)

  in_own_name = after.loads.all_new_values(
    before.loads,
    load => load.owner_id,
    id => id == tx.user_id and tx.role >= Role.resident.rank(),
  )
  tx.guard_rule("only a resident can book, and only in their own name", in_own_name)

  only_own_loads = after.loads.all_old_rows(before.loads, load => load.owner_id == tx.user_id)
  tx.guard_rule("only its owner or a caretaker can change a load", only_own_loads or is_caretaker)
}

fn check_notices(before: State, after: State, edit tx: Tx) {
  owners_are_told = after.loads.all_old_rows(before.loads, load => {
    owner = load.owner_id
    owner == tx.user_id or after.notices.count_under(owner) > before.notices.count_under(owner)
  })

  tx.guard_rule("whoever has a load changed for them is told", owners_are_told)

  only_own_notices = after.notices.all_old_rows(before.notices, row => row.owner == tx.user_id)
  tx.guard_rule("nobody dismisses someone else's notice", only_own_notices)
}

// The longest wait takes two rules, since either a load or the limit can change.
fn check_waits(before: State, after: State, edit tx: Tx) {
  limit = after.room.longest_wait
  short_waits =
    after.loads.all_new_values(before.loads, load => load.slot, it => it.wait() <= limit)
  tx.guard_rule("a load isn't booked to wait too long", short_waits)

  limit_fits = limit >= before.room.longest_wait or after.late_dryings(minute_of(tx.now)).is_empty()
  tx.guard_rule("a lower limit leaves no load waiting too long", limit_fits)
}

fn check_new_runs(before: State, after: State, edit tx: Tx) {
  now = minute_of(tx.now)
  good_washes = after.loads.all_new_values(
    before.loads,
    load => load.slot.wash,
    wash => now < wash.start and after.allows(wash, :washer),
  )
  good_dryings = after.loads.all_new_values(
    before.loads,
    load => load.slot.dry,
    drying => {
      dry = drying else return true
      now < dry.start and after.allows(dry, :dryer)
    },
  )
  tx.guard_rule(
    "a run is a cycle of a working machine, in opening hours to come",
    good_washes and good_dryings,
  )

  stays_whole = after.loads.all_changes(before.loads, (_, old_load, new_load) => {
    (some(was), some(load)) = (old_load, new_load) else return true
    load.slot.is_dried() == was.slot.is_dried()
  })

  tx.guard_rule("a wash and its drying stay together", stays_whole)

  within_limit = after.loads.all_new_values(
    before.loads,
    load => load.owner_id,
    id => after.loads_of(id, now).size <= after.room.load_limit,
  )
  tx.guard_rule("nobody books more loads than the limit", within_limit)
}

// Whether any load but the one with this id has one of the slot's machines at the same time.
fn State.has_clash(self, id: Str, wanted: Slot) -> Bool {
  @loads_during(wanted.span())
    .any(((other_id, other)) => other_id != id and other.slot.clashes_with(wanted))
}
