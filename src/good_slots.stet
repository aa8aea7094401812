// What the planner's claims mean by a good slot, and by the earliest one. None of this is run.
part of planner

// A whole cycle from `start` meets no other run, no closure and no closed hours.
spec fn Planner.is_free(self, chosen: Machine, start: Int) -> Bool {
  end = start + chosen.minutes
  is_untaken = every run in @taken {
    run.machine_id != chosen.id or end <= run.start or run.end <= start
  }

  avoids_closures = every closure in @closures {
    not closure.covers(chosen.id) or end <= closure.start or closure.end <= start
  }

  is_untaken and avoids_closures and avoids(@closed_hours, chosen, start)
}

spec fn avoids(spans: [Span], chosen: Machine, start: Int) -> Bool {
  every other in spans { start + chosen.minutes <= other.start or other.end <= start }
}

spec fn Planner.can_run(self, chosen: Machine, kind: Kind, start: Int) -> Bool {
  chosen.kind == kind
    and not chosen.is_out_of_order
    and @period.start <= start <= @period.end - chosen.minutes
    and @is_free(chosen, start)
}

spec fn is_cycle_of(run: Run, chosen: Machine) -> Bool {
  run.machine_id == chosen.id and run.end == run.start + chosen.minutes
}

pub spec fn Planner.offers(self, run: Run, kind: Kind) -> Bool {
  any chosen in @machines {
    is_cycle_of(run, chosen) and @can_run(chosen, kind, run.start)
  }
}

spec fn Planner.can_pair(self, washer: Machine, wash_at: Int, dryer: Machine, dry_at: Int) -> Bool {
  @can_run(washer, :washer, wash_at)
    and @can_run(dryer, :dryer, dry_at)
    and 0 <= dry_at - (wash_at + washer.minutes) <= @longest_wait
}

pub spec fn Planner.is_good(self, found: Slot) -> Bool {
  @offers(found.wash, :washer)
    and if found.dry is some(dry) {
      @offers(dry, :dryer) and dry.start - found.wash.end <= @longest_wait
    } else {
      true
    }
}

// The list has each run of this machine that starts by `last_start`.
spec fn Planner.has_runs_of(
  self,
  runs: [Run],
  chosen: Machine,
  kind: Kind,
  last_start: Int,
) -> Bool {
  every run: Run {
    if is_cycle_of(run, chosen) and @can_run(chosen, kind, run.start) and run.start <= last_start {
      runs.has(run)
    }
  }
}

// If this machine can run at all, `best` is a run that starts at least as early.
spec fn Planner.beats(self, best: Run?, chosen: Machine, kind: Kind) -> Bool {
  every start: Int {
    if @can_run(chosen, kind, start) { best is some(found) and found.start <= start }
  }
}

// The same, for a washer that's followed by this dryer.
spec fn Planner.beats_pair(self, best: Slot?, washer: Machine, dryer: Machine) -> Bool {
  every wash_at: Int {
    every dry_at: Int {
      if @can_pair(washer, wash_at, dryer, dry_at) {
        best is some(found) and found.wash.start <= wash_at
      }
    }
  }
}

// Whatever good slot the loads before this one have left, the plan gives it one that's as early.
spec fn Planner.has_nothing_sooner(self, plan: [Slot], turn: Int, is_dried: Bool) -> Bool {
  every other: Slot {
    if other.is_dried() == is_dried and @is_good(other) and is_left_by(plan, turn, other) {
      0 <= turn < plan.size and plan[turn].wash.start <= other.wash.start
    }
  }
}

// None of the plan's first `count` slots has one of these machines at the same time.
pub spec fn is_left_by(plan: [Slot], count: Int, wanted: Slot) -> Bool {
  every i in 0..min(count, plan.size) { not plan[i].clashes_with(wanted) }
}

pub spec fn are_apart(slots: [Slot]) -> Bool {
  every i in 0..slots.size {
    every j in 0..i { not slots[j].clashes_with(slots[i]) }
  }
}

pub spec fn Planner.has_taken(self, booked: Slot) -> Bool {
  @taken.has(booked.wash) and @taken.has(booked.dry else booked.wash)
}

// This is `before` with more runs taken.
spec fn Planner.only_adds_to(self, before: Planner) -> Bool {
  identical(self, Planner { ..before, taken: @taken })
    and every run in before.taken { @taken.has(run) }
}
