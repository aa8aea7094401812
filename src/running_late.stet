// Putting off a load whose owner has been held up.
part late_moves

import calls { CallError, Seen }
import server/backend { Tx, User }
import ./access
import ./loads { BookedLoad }
import ./machine { Kind }
import ./shown
import ./slot { Run, Slot }
import ./span { Minute, minute_of }
import ./state { Load, State }

pub type Delay = Int where it == 10 or it == 20 or it == 30, "Choose 10, 20 or 30 minutes."

// What a resident goes by when they choose. `next` is the first cycle that would be put off.
pub data Outlook { load: BookedLoad, moves: Int, next: Kind }

// It's none if the load can't be put off at all.
pub fn outlook_of(db: State, id: Text, load: Load, now: Minute) -> Outlook? {
  claim (result is none)
    == (load.slot.runs().all(run => run.start <= now)
      or db.why_stranded(load.slot, now) is not none)

  last_cycle = load.slot.dry else load.slot.wash
  if last_cycle.start <= now or db.why_stranded(load.slot, now) is not none { return none }
  Outlook {
    load: BookedLoad { id, slot: shown.slot_of(db, db.room.clock(), load.slot) },
    moves: load.moves,
    next: if now < load.slot.start() { :washer } else { :dryer },
  }
}

export mutation put_off(
  user: User,
  edit db: State,
  edit tx: Tx,
  seen: Seen<Outlook>,
  delay: Delay,
) {
  spec chosen = seen.value.load.id
  spec minute = minute_of((old tx).now)

  // Only its owner puts a load off, and nothing else changes.
  claim if succeeds { (old db).loads.row(chosen)?.owner_id == user.id }
  claim db.loads.differs_only_at((old db).loads, chosen)
  claim identical(db, State { ..old db, loads: db.loads })

  // One choice puts it off once, from the times and the cycle that were seen, and then it's stale.
  claim if succeeds {
    (old db).loads.row(chosen) is some(was)
      and db.loads.row(chosen) is some(moved)
      and (old db).why_stranded(was.slot, minute) is none
      and will_do(old db, chosen, was.slot, moved.slot, delay, minute)
      and shown.shows(old db, seen.value.load.slot, was.slot)
      and (seen.value.next is :washer) == (minute < was.slot.wash.start)
      and was.moves == seen.value.moves < moved.moves
  }

  // Or else it's left exactly as it was.
  claim if fails { identical(db, old db) }

  // It's accepted whenever any slot will do, and no cycle leaves a machine that it could keep.
  claim every other: Slot {
    if access.is_let_in(user)
        and (old db).loads.row(chosen) is some(was)
        and was.owner_id == user.id
        and outlook_of(old db, chosen, was, minute) == seen.value
        and will_do(old db, chosen, was.slot, other, delay, minute) {
      succeeds
        and db.loads.row(chosen) is some(moved)
        and keeps_as_many(was.slot, moved.slot, other)
    }
  }

  (id, now) = (seen.value.load.id, minute_of(tx.now))
  load = access.own_load(db, user, id)
  current = outlook_of(db, id, load, now) else {
    is_stranded = db.why_stranded(load.slot, now) is not none
    why = if is_stranded { "it needs the caretaker's help" } else { "its last cycle has started" }
    fail calls.invalid("This load can't be put off, since {why}.")
  }

  seen.check_unchanged(
    current,
    message: "This load has just moved or started, so it wasn't put off. Check its times, and choose again.",
  )

  var later = load.moved_to(later_slot(db, id, load.slot, delay, now))
  if current.next is :dryer { later.chosen_dry_start = later.slot.dry?.start }
  db.loads.put(id, later)
}

// Puts off each cycle that hasn't started, or else fails with the reason.
fn later_slot(db: State, id: Text, booked: Slot, delay: Delay, now: Minute) -> Slot {
  proved require now < (booked.dry else booked.wash).start
  claim if succeeds { will_do(db, id, booked, result, delay, now) }
  claim every other: Slot {
    if will_do(db, id, booked, other, delay, now) {
      succeeds and keeps_as_many(booked, result, other)
    }
  }

  wash = if now < booked.start() { later_wash(db, id, booked, delay) } else { booked.wash }
  dry = booked.dry else return Slot { wash, dry: none }
  if dry.start + delay - wash.end > db.room.longest_wait {
    limit = db.room.longest_wait.with_noun("minute", "minutes")
    fail refusal(delay, "wet clothes can't wait more than {limit} for their dryer")
  }

  found = own_or_first(free_runs(db, id, :dryer, dry.start + delay), dry)
    else fail refusal(delay, why_no_run(db, dry, :dryer, delay))
  Slot { wash, dry: found }
}

// The drying's start is fixed, so a washer with another cycle may end too late or too soon for it.
fn later_wash(db: State, id: Text, booked: Slot, delay: Delay) -> Run {
  free = free_runs(db, id, :washer, booked.start() + delay)
  if free.is_empty() {
    fail refusal(delay, why_no_run(db, booked.wash, :washer, delay))
  }

  in_time = free.filter(wash => {
    booked.dry is not some(dry) or 0 <= dry.start + delay - wash.end <= db.room.longest_wait
  })

  own_or_first(in_time, booked.wash)
    else fail refusal(delay, "no washer that's free then would end just before its drying")
}

// The whole cycles that the load with this id could have from `start`, in the machines' order.
fn free_runs(db: State, id: Text, kind: Kind, start: Minute) -> List<Run> {
  claim every run: Run {
    result.has(run) == (run.start == start and can_have(db, id, run, kind))
  }

  cycles = db.all_machines().map(it => Run { machine_id: it.id, start, end: start + it.minutes })
  cycles.filter(run => db.allows(run, kind) and not is_taken(db, id, run))
}

fn is_taken(db: State, id: Text, run: Run) -> Bool {
  claim result == not is_untaken(db, id, run)

  db.loads_during(run.span()).any(((other_id, other)) => other_id != id and other.slot.blocks(run))
}

fn own_or_first(runs: [Run], booked: Run) -> Run? {
  copy try (runs.first_where(it => it.machine_id == booked.machine_id) else runs.first())
}

// ## Saying why not

fn refusal(delay: Delay, why: Str) -> CallError {
  calls.invalid("This load can't be put off by {delay} minutes, since {why}.")
}

// It goes by what's in the way on the cycle's own machine, and never says whose load that is.
fn why_no_run(db: State, booked: Run, kind: Kind, delay: Delay) -> Text {
  wanted = Run { ..booked, start: booked.start + delay, end: booked.end + delay }
  if not db.is_in_opening_hours(wanted) { return "the room closes before it would be done" }
  if db.closures_during(wanted.span()).first_where(((_, it)) => it.blocks(wanted))
      is some((_, closure)) {
    return "it would run into a closure of {db.subject_of(closure)} ({closure.reason})"
  }

  "no {kind.name} is free for a whole cycle from {db.room.clock().describe_time(wanted.start)}"
}
