// A load that has begun is never canceled by a change to the room, its machines or its closures.
// If it can't be moved either, it's stranded.
part of state

// What keeps a run from being finished as it was booked.
type Snag = broken_machine | longer_cycle | closed_hours | closure(id: Text)

// The loads that have begun, and have a snag that they didn't have `earlier`.
pub fn State.stranded_since(self, earlier: State, now: Minute) -> List<(Text, Load)> {
  @loads_under_way(now).filter(((_, load)) => load.slot.runs().any(run => {
    known = earlier.snags_of(run, now)
    @snags_of(run, now).any(snag => not known.has(snag))
  }))
}

// The loads that were stranded `earlier`, and now aren't, though they haven't moved.
pub fn State.cleared_since(self, earlier: State, now: Minute) -> List<(Text, Load)> {
  @loads_under_way(now).filter(((id, load)) => {
    earlier.loads.get(id) == load
      and earlier.why_stranded(load.slot, now) is not none
      and @why_stranded(load.slot, now) is none
  })
}

// A sentence for each snag, or none if the load isn't stranded.
pub fn State.why_stranded(self, booked: Slot, now: Minute) -> Text? {
  if now < booked.start() { return none }
  var reasons = List<Text>()
  for run in booked.runs() {
    name = @machines.get(run.machine_id)?.name else "Its machine"
    for snag in @snags_of(run, now) {
      reason = match snag {
        :broken_machine => "{name} is out of order."
        :longer_cycle => "{name} now takes longer than was booked."
        :closed_hours => "The room closes before this load is done."
        :closure(id) => {
          closure = @closures.get(id) else panic("a snag's closure is saved")
          "This load runs into a closure of {@subject_of(closure)} ({closure.reason})."
        }
      }

      if not reasons.has(reason) { reasons.push(reason) }
    }
  }

  if reasons.is_empty() { none } else { reasons.join(" ") }
}

fn State.snags_of(self, run: Run, now: Minute) -> List<Snag> {
  if run.end <= now { return [] }
  var snags = List<Snag>()
  used = @machines.get(run.machine_id)
  if used is some(working) and not working.is_out_of_order {
    if working.would_overrun(run.span(), now) { snags.push(:longer_cycle) }
  } else {
    snags.push(:broken_machine)
  }

  if not @is_in_opening_hours(Run { ..run, start: max(run.start, now) }) {
    snags.push(:closed_hours)
  }

  // A closure that has run out still counts, unless a caretaker has reopened the dryer since.
  for (id, closure) in @closures_during(run.span()) {
    is_behind = used is some(dryer) and dryer.was_reopened_since(closure.end)
    if closure.blocks(run) and not is_behind { snags.push(:closure(id)) }
  }

  snags
}

// What a machine's `short_runs` should be, once it has been changed.
pub fn State.short_runs_on(self, changed: Machine, now: Minute) -> List<Span> {
  runs = @loads_under_way(now).flat_map(((_, load)) => load.slot.runs())
  own_runs = runs.filter(run => run.machine_id == changed.id).map(run => run.span())
  own_runs.filter(run => changed.would_overrun(run, now))
}

fn State.loads_under_way(self, now: Minute) -> List<(Text, Load)> {
  @loads_during(Span { start: now, end: now + 1 })
}
