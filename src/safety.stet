// What the proofs about saved loads are stated in. None of this is run.
part of state

// No machine is booked for two loads at once.
pub spec fn State.has_no_clashes(self) -> Bool {
  every id: Text {
    if @loads.row(id) is some(load) { @has_room_for(load.slot, id) }
  }
}

pub proof fn new_state_has_no_clashes() { claim State {}.has_no_clashes() }

// No load has either of the slot's machines at the same time, unless it's the one that's `ignored`.
pub spec fn State.has_room_for(self, wanted: Slot, ignored: Text?) -> Bool {
  every id: Text {
    if @loads.row(id) is some(load) and some(id) != ignored { not load.slot.clashes_with(wanted) }
  }
}

pub spec fn State.can_book(self, wanted: Slot) -> Bool {
  @has_room_for(wanted, none) and wanted.wait() <= @room.longest_wait
}

// The planner has every run that's booked in its period.
spec fn State.is_known_to(self, laundry: Planner, ignored: Text?) -> Bool {
  every id: Text {
    if @loads.row(id) is some(load)
        and some(id) != ignored
        and load.slot.span().overlaps(laundry.period) {
      laundry.has_taken(load.slot)
    }
  }
}

// Each of these runs belongs to some load, other than the one that's `ignored`.
spec fn State.has_booked_all(self, runs: [Run], ignored: Text?) -> Bool {
  every run in runs {
    any id: Text {
      some(id) != ignored and @loads.row(id) is some(load) and load.slot.has_run(run)
    }
  }
}

// The list has every machine as it's saved, and no others.
spec fn State.has_just(self, listed: [Machine]) -> Bool {
  has_all = every id: Text {
    if @machines.row(id) is some(saved) { listed.has(Machine { ..saved, id }) }
  }

  has_all and every it in listed {
    @machines.row(it.id) is some(saved) and it == Machine { ..saved, id: it.id }
  }
}

// The planner has every closure in its period, and none that isn't saved.
spec fn State.has_closures_of(self, laundry: Planner) -> Bool {
  has_all = every id: Text {
    if @closures.row(id) is some(closure) and closure.span().overlaps(laundry.period) {
      laundry.closures.has(closure)
    }
  }

  has_all and every closure in laundry.closures {
    any id: Text { @closures.row(id) == closure }
  }
}

// The wash is one cycle of a working washer, any drying is one of a working dryer, and neither is
// in a closure.
pub spec fn State.can_host_slot(self, wanted: Slot) -> Bool {
  @can_host(wanted.wash, :washer) and (wanted.dry is not some(dry) or @can_host(dry, :dryer))
}

pub spec fn State.can_host(self, run: Run, kind: Kind) -> Bool {
  @is_cycle_of(run, kind) and @is_clear_of_closures(run)
}

// No minute of the run is in a closure of its machine or of the room.
pub spec fn State.is_clear_of_closures(self, run: Run) -> Bool {
  every id: Text {
    if @closures.row(id) is some(closure) { not closure.blocks(run) }
  }
}

pub spec fn State.is_cycle_of(self, run: Run, kind: Kind) -> Bool {
  @machines.row(run.machine_id) is some(used)
    and used.kind == kind
    and not used.is_out_of_order
    and run.end == run.start + used.minutes
}

// It has begun on a dryer that isn't out of use, or its time is up.
pub spec fn State.is_running_or_over(self, dry: Run, now: Minute) -> Bool {
  dry.end <= now or (dry.start <= now and not @is_out_of_use(dry.machine_id, now))
}

// It's out of order, or a closure of its own is on. One of the whole room doesn't count.
pub spec fn State.is_out_of_use(self, machine_id: Text, now: Minute) -> Bool {
  is_broken = @machines.row(machine_id) is some(used) and used.is_out_of_order
  is_broken or any id: Text {
    @closures.row(id) is some(closure)
      and closure.machine_id == machine_id
      and closure.start <= now < closure.end
  }
}

// The times in which a search may place a run.
pub spec data Window { period: Span, closed_hours: List<Span> }

spec fn Window.has(self, run: Run) -> Bool {
  @period.start <= run.start
    and run.end <= @period.end
    and every hours in @closed_hours { run.end <= hours.start or hours.end <= run.start }
}

// The machines, the closures, the hours, the longest wait and the other loads all allow this slot.
pub spec fn State.could_offer(self, wanted: Slot, window: Window) -> Bool {
  @can_host_slot(wanted)
    and @can_book(wanted)
    and window.has(wanted.wash)
    and window.has(wanted.dry else wanted.wash)
}

// Each load was there `earlier`, with the same owner, and has drying just if it had then.
pub spec fn State.only_moves_since(self, earlier: State) -> Bool {
  every id: Text {
    if @loads.row(id) is some(load) {
      earlier.loads.row(id) is some(was)
        and load.owner_id == was.owner_id
        and (load.slot.dry is none) == (was.slot.dry is none)
    }
  }
}

// No load has been canceled.
pub spec fn State.keeps_loads_of(self, earlier: State) -> Bool {
  every id: Text {
    if earlier.loads.row(id) is not none { @loads.row(id) is not none }
  }
}

// The machines and the closures are the same, and each run that's new is a cycle that they allow,
// and is after `now`.
pub spec fn State.has_sound_runs_since(self, earlier: State, now: Minute) -> Bool {
  are_sound = every id: Text {
    if @loads.row(id) is some(load) { @is_sound(load.slot, earlier.loads.row(id)?.slot, now) }
  }

  identical(@machines, earlier.machines) and identical(@closures, earlier.closures) and are_sound
}

pub spec fn State.is_sound(self, booked: Slot, was: Slot?, now: Minute) -> Bool {
  (was?.wash == booked.wash or (now < booked.wash.start and @can_host(booked.wash, :washer)))
    and (booked.dry is not some(dry)
      or was?.dry == dry
      or (now < dry.start and @can_host(dry, :dryer)))
}

// Nothing that's been done since `earlier` has booked a machine twice, or a load that waits too
// long. Each loop that edits loads keeps this true.
pub spec fn State.is_safe_since(self, earlier: State) -> Bool {
  has_short_waits = every id: Text {
    if @loads.row(id) is some(load) {
      earlier.loads.row(id)?.slot == load.slot or load.slot.wait() <= @room.longest_wait
    }
  }

  identical(@room, earlier.room)
    and has_short_waits
    and (@has_no_clashes() or not earlier.has_no_clashes())
}

// This person has a new notice which says that this load was moved, canceled or stranded.
pub spec fn State.has_told_since(self, earlier: State, person_id: Text, load_id: Text) -> Bool {
  any key: (Text, Text) {
    @is_notice_of(key, person_id, load_id) and earlier.notices.row(key) is none
  }
}

pub spec fn State.is_notice_of(self, key: (Text, Text), person_id: Text, load_id: Text) -> Bool {
  key.0 == person_id and @notices.row(key) is some(stored) and tells_of(stored, person_id, load_id)
}

// No notice is lost, and each load that has changed has a new one.
pub spec fn State.has_told_all_since(self, earlier: State) -> Bool {
  are_told = every id: Text {
    if earlier.loads.row(id) is some(was) and @loads.row(id) != was {
      @has_told_since(earlier, was.owner_id, id)
    }
  }

  are_told and @keeps_notices_of(earlier)
}

pub spec fn State.keeps_notices_of(self, earlier: State) -> Bool {
  every key: (Text, Text) {
    if earlier.notices.row(key) is not none {
      identical(@notices.row(key), earlier.notices.row(key))
    }
  }
}
