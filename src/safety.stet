// What the proofs about saved loads are stated in. None of this is run.
part of state

// No machine is booked for two loads at once.
pub spec fn State.has_no_clashes(self) -> Bool {
  every id: Text {
    if @loads.row(id) is some(load) { @has_room_for(load.slot, id) }
  }
}

pub proof fn new_state_has_no_clashes() { claim State {}.has_no_clashes() }

// No load has either of the slot's machines at the same time, unless it's the one that's `ignored`.
pub spec fn State.has_room_for(self, wanted: Slot, ignored: Text?) -> Bool {
  every id: Text {
    if @loads.row(id) is some(load) and some(id) != ignored { not load.slot.clashes_with(wanted) }
  }
}

pub spec fn State.can_book(self, wanted: Slot) -> Bool {
  @has_room_for(wanted, none) and wanted.wait() <= @room.longest_wait
}

// The planner has every run that's booked in its period.
spec fn State.is_known_to(self, laundry: Planner, ignored: Text?) -> Bool {
  every id: Text {
    if @loads.row(id) is some(load)
        and some(id) != ignored
        and load.slot.span().overlaps(laundry.period) {
      laundry.has_taken(load.slot)
    }
  }
}

// Nothing that's been done since `earlier` has booked a machine twice, or a load that waits too
// long. Each loop that edits loads keeps this true.
pub spec fn State.is_safe_since(self, earlier: State) -> Bool {
  has_short_waits = every id: Text {
    if @loads.row(id) is some(load) {
      earlier.loads.row(id)?.slot == load.slot or load.slot.wait() <= @room.longest_wait
    }
  }

  identical(@room, earlier.room)
    and has_short_waits
    and (@has_no_clashes() or not earlier.has_no_clashes())
}
