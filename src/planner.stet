// Finds the earliest slot for a load. It knows nothing of people, dates or the store.
part good_slots

import ./closure { Closure }
import ./machine { Kind, Machine }
import ./room { WaitMinutes }
import ./slot { Run, Slot }
import ./span { Minute, Span }

// The laundry room during some period, with all that's booked in it.
pub data Planner {
  period: Span,
  machines: List<Machine>,
  closed_hours: List<Span>,
  closures: List<Closure>,
  taken: List<Run>,
  longest_wait: WaitMinutes,
}

// Gives each load in turn the earliest slot that the ones before it have left. It stops at the
// first load that has none.
pub fn Planner.plan(edit self, needs_drying: [Bool]) -> List<Slot> {
  claim result.size <= needs_drying.size
  claim every i in 0..result.size { result[i].is_dried() == needs_drying[i] }
  claim every found in result { (old self).is_good(found) }
  claim are_apart(result)
  claim every i in 0..needs_drying.size {
    if i <= result.size { (old self).has_nothing_sooner(result, i, needs_drying[i]) }
  }

  var slots = List<Slot>()
  for done, is_dried in needs_drying {
    invariant slots.size == done and every i in 0..done { slots[i].is_dried() == needs_drying[i] }
    invariant every placed in slots { (old self).is_good(placed) and @has_taken(placed) }
    invariant every run in @taken {
      (old @taken).has(run) or any placed in slots { placed.has_run(run) }
    }

    invariant every i in 0..done { (old self).has_nothing_sooner(slots, i, needs_drying[i]) }

    // Reserving the slots so far has ruled out only those that clash with them.
    prove every other: Slot {
      if (old self).is_good(other) and is_left_by(slots, done, other) { @is_good(other) }
    }

    found = @earliest(is_dried) else break
    @reserve(found)
    slots.push(found)
  }

  slots
}

pub fn Planner.reserve(edit self, booked: Slot) {
  claim @only_adds_to(old self) and @has_taken(booked)
  claim every run in @taken { (old @taken).has(run) or booked.has_run(run) }

  @taken.push(booked.wash)
  if booked.dry is some(dry) { @taken.push(dry) }
}

pub fn Planner.earliest(self, needs_drying: Bool) -> Slot? {
  claim if result is some(found) { @is_good(found) and found.is_dried() == needs_drying }
  claim if needs_drying {
    every washer in @machines {
      every dryer in @machines { @beats_pair(result, washer, dryer) }
    }
  } else {
    every washer in @machines { @beats(result?.wash, washer, :washer) }
  }

  claim every other: Slot {
    if other.is_dried() == needs_drying and @is_good(other) {
      result is some(found) and found.wash.start <= other.wash.start
    }
  }

  if needs_drying { return @earliest_wash_and_dry() }
  Slot { wash: try @earliest_run(:washer), dry: none }
}

// The run that starts first, or else the one that's done first.
pub fn Planner.earliest_run(self, kind: Kind) -> Run? {
  claim if result is some(found) { @offers(found, kind) }
  claim every chosen in @machines { @beats(result, chosen, kind) }

  var best: Run? = none
  for chosen in @machines {
    if not chosen.works_as(kind) { continue }
    run = first_free_run(chosen, @busy_times(chosen), @period.start)
    if best is some(kept) and (kept.start, kept.end) <= (run.start, run.end) { continue }
    if run.end <= @period.end { best = run }
  }

  best
}

// Every run that starts by `last_start`, in the machines' order.
pub fn Planner.runs_until(self, kind: Kind, last_start: Minute) -> List<Run> {
  claim every run: Run {
    result.has(run) == (@offers(run, kind) and run.start <= last_start)
  }

  var found = List<Run>()
  for done, chosen in @machines {
    invariant every run in found { @offers(run, kind) and run.start <= last_start }
    invariant every i in 0..done { @has_runs_of(found, @machines[i], kind, last_start) }

    if not chosen.works_as(kind) { continue }
    busy_times = @busy_times(chosen)
    for start in @period.start..=min(last_start, @period.end - chosen.minutes) {
      invariant every run in found { @offers(run, kind) and run.start <= last_start }
      invariant every i in 0..done { @has_runs_of(found, @machines[i], kind, last_start) }
      invariant @has_runs_of(found, chosen, kind, start - 1)

      run = Run { machine_id: chosen.id, start, end: start + chosen.minutes }
      if not busy_times.any(it => it.overlaps(run.span())) { found.push(run) }
    }
  }

  found
}

fn Planner.earliest_wash_and_dry(self) -> Slot? {
  claim if result is some(found) { @is_good(found) and found.dry is not none }

  claim every washer in @machines {
    every dryer in @machines { @beats_pair(result, washer, dryer) }
  }

  var best: Slot? = none
  for washers_done, washer in @machines {
    for dryer in @machines {
      invariant every i in 0..washers_done {
        every other in @machines { @beats_pair(best, @machines[i], other) }
      }

      if @earliest_on(washer, dryer) is some(found) { best = earlier(best, found) }
    }
  }

  best
}

fn Planner.earliest_on(self, washer: Machine, dryer: Machine) -> Slot? {
  claim if result is some(found) {
    found.dry is some(dry)
      and is_cycle_of(found.wash, washer)
      and is_cycle_of(dry, dryer)
      and @can_pair(washer, found.wash.start, dryer, dry.start)
  }

  claim @beats_pair(result, washer, dryer)

  if not (washer.works_as(:washer) and dryer.works_as(:dryer)) { return none }
  (washer_busy, dryer_busy) = (@busy_times(washer), @busy_times(dryer))
  var start = @period.start
  loop {
    invariant @period.start <= start
    invariant every wash_at: Int {
      every dry_at: Int {
        if @can_pair(washer, wash_at, dryer, dry_at) { start <= wash_at }
      }
    }

    wash = first_free_run(washer, washer_busy, start)
    dry = first_free_run(dryer, dryer_busy, wash.end)
    if dry.end > @period.end { return none }
    if dry.start - wash.end <= @longest_wait { return Slot { wash, dry } }

    // The clothes would wait too long, and so would those of any wash that started before this.
    start = dry.start - @longest_wait - washer.minutes
  }
}

// The slot that starts first, or else the one that's done first. A tie keeps `best`.
fn earlier(take best: Slot?, take other: Slot) -> Slot {
  kept = best else return other
  if (other.start(), other.end()) < (kept.start(), kept.end()) { other } else { kept }
}

// The closed hours, and this machine's closures and runs, in order.
fn Planner.busy_times(self, chosen: Machine) -> List<Span> {
  claim is_in_order(result)
  claim every start: Int { avoids(result, chosen, start) == @is_free(chosen, start) }

  own_runs = @taken.filter(run => run.machine_id == chosen.id)
  closures = @closures.filter(it => it.covers(chosen.id)).map(it => it.span())
  (@closed_hours + closures + own_runs.map(run => run.span())).sorted_by(busy => busy.start)
}

spec fn is_in_order(spans: [Span]) -> Bool {
  every i in 0..spans.size {
    every j in i..spans.size { spans[i].start <= spans[j].start }
  }
}

fn first_free_run(chosen: Machine, busy_times: [Span], not_before: Minute) -> Run {
  proved require is_in_order(busy_times)
  claim is_cycle_of(result, chosen)
  claim not_before <= result.start and avoids(busy_times, chosen, result.start)
  claim every sooner in not_before..result.start { not avoids(busy_times, chosen, sooner) }

  var start = not_before
  for done, busy in busy_times {
    // It's past every busy time so far, and each start that it has skipped runs into one.
    invariant every i in 0..done { busy_times[i].end <= start }
      and every sooner in not_before..start { not avoids(busy_times, chosen, sooner) }

    if start + chosen.minutes <= busy.start { break }
    start = max(start, busy.end)
  }

  Run { machine_id: chosen.id, start, end: start + chosen.minutes }
}
