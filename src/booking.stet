// Offering a resident a plan, and booking it.
import calls { Seen }
import time { Date, TimeOfDay }
import server/backend { Now, Tx, User }
import ./access
import ./machine { CycleMinutes }
import ./planner
import ./room { WaitMinutes }
import ./shown { ShownSlot }
import ./slot { Slot }
import ./span { Minute, Span, minute_of }
import ./state { Load, State, Window, longest_load }
import ./wall_clock

// One entry for each load, which says whether it needs drying.
pub type Dryings = List<Bool> where not it.is_empty(), "Choose at least one load."

// With no `time`, the resident can start as soon as the room allows on that day.
pub data Request { needs_drying: Dryings, day: Date, time: TimeOfDay? }

pub type Offer = plan(List<ShownSlot>) | refusal(Text)

// What the form lets a resident ask for.
pub data Choices { today: Date, last_day: Date, loads_left: Int }

export query choices(user: User, now: Now, db: State) -> Choices {
  today = db.room.clock().read(minute_of(now)).day
  Choices {
    today,
    last_day: db.room.last_bookable_day(today),
    loads_left: loads_left(db, user, minute_of(now)),
  }
}

export query offer(user: User, now: Now, db: State, request: Request) -> Offer {
  slots = find_plan(db, user, minute_of(now), request) catch refusal {
    if refusal.kind is :invalid { return :refusal(refusal.message) }
    fail refusal
  }

  :plan(show_plan(db, slots))
}

// The plan is worked out again inside the transaction, and `seen` is only compared with it. So a
// caller can't choose their own machines, and of two neighbors with the same plan, one is refused.
export mutation confirm(
  user: User,
  edit db: State,
  edit tx: Tx,
  request: Request,
  seen: Seen<List<ShownSlot>>,
) {
  // A resident gets exactly the plan that they saw, with drying for each load that needs it.
  claim if succeeds {
    seen.value.size == request.needs_drying.size
      and only_adds(old db, db, seen.value.size)
      and every i, wanted in seen.value {
        any id: Text {
          (old db).loads.row(id) is none
            and db.loads.row(id) is some(load)
            and load.owner_id == (old tx).user_id
            and load.slot.is_dried() == request.needs_drying[i]
            and shown.shows(old db, wanted, load.slot)
        }
      }
  }

  // Or else they get nothing.
  claim if fails { identical(db, old db) }

  // It's accepted just if what they saw is still the earliest plan.
  claim if find_plan(old db, user, minute_of((old tx).now), request) returns earliest {
    succeeds == (seen.value == show_plan(old db, earliest))
  } else {
    fails
  }

  slots = find_plan(db, user, minute_of(tx.now), request)
  seen.check_unchanged(
    show_plan(db, slots),
    message: "That plan has just changed, so nothing was booked. Check the new one, and confirm again.",
  )

  save_plan(edit db, edit tx, slots)
}

fn save_plan(edit db: State, edit tx: Tx, slots: [Slot]) {
  proved require planner.are_apart(slots) and every planned in slots { db.can_book(planned) }
  proved require every planned in slots { db.is_sound(planned, none, minute_of(tx.now)) }
  claim db.is_safe_since(old db) and db.has_sound_runs_since(old db, minute_of((old tx).now))
  claim only_adds(old db, db, slots.size)
  claim every planned in slots { adds_load(old db, db, (old tx).user_id, planned) }

  for done, planned in slots {
    invariant db.is_safe_since(old db) and every i in done..slots.size { db.can_book(slots[i]) }
    invariant db.has_sound_runs_since(old db, minute_of((old tx).now))
    invariant only_adds(old db, db, done) and tx.user_id == (old tx).user_id
    invariant every i in 0..done { adds_load(old db, db, tx.user_id, slots[i]) }

    db.loads.insert(tx.new_id(), Load { owner_id: tx.user_id, slot: planned })
  }
}

// There are `count` more loads, and the others are as they were.
spec fn only_adds(before: State, after: State, count: Int) -> Bool {
  after.loads.size() == before.loads.size() + count and every id: Text {
    if before.loads.row(id) is some(load) { after.loads.row(id) == load }
  }
}

spec fn adds_load(before: State, after: State, owner_id: Text, planned: Slot) -> Bool {
  any id: Text {
    before.loads.row(id) is none
      and after.loads.row(id) is some(load)
      and load.owner_id == owner_id
      and load.slot == planned
  }
}

fn show_plan(db: State, slots: [Slot]) -> List<ShownSlot> {
  claim result.size == slots.size
    and every i, planned in slots { shown.shows(db, result[i], planned) }

  clock = db.room.clock()
  slots.map(it => shown.slot_of(db, clock, it))
}

fn loads_left(db: State, user: User, now: Minute) -> Int {
  max(0, db.room.load_limit - access.own_loads(db, user, now).size)
}

// Finds a slot for every load in the request, or else fails with the reason.
fn find_plan(db: State, user: User, now: Minute, request: Request) -> List<Slot> {
  claim if succeeds {
    result.size == request.needs_drying.size
      and every i in 0..result.size { result[i].is_dried() == request.needs_drying[i] }
  }

  claim if succeeds {
    planner.are_apart(result)
      and every planned in result { db.can_book(planned) and db.is_sound(planned, none, now) }
  }

  claim if succeeds
      and allowed_starts(db, now, request) returns starts
      and with_time_to_finish(starts) returns period
      and db.room.closed_hours_during(period) returns closed_hours {
    is_earliest_plan(db, Window { period, closed_hours }, starts.end, request.needs_drying, result)
  }

  // A request that's within the limits is only refused if one of its loads has no slot.
  claim if loads_left(db, user, now) returns left
      and request.needs_drying.size <= left
      and allowed_starts(db, now, request) returns starts
      and earliest_slots(db, starts, request.needs_drying).size == request.needs_drying.size {
    succeeds
  }

  wanted = request.needs_drying
  if wanted.size > loads_left(db, user, now) {
    limit = db.room.load_limit.with_noun("load", "loads")
    fail calls.invalid(
      "You can have {limit} booked at a time, including those that you have already."
    )
  }

  slots = earliest_slots(db, allowed_starts(db, now, request), wanted)
  if wanted.get(slots.size) is some(is_dried) {
    fail calls.invalid(why_no_slot(db, slots.size, is_dried))
  }

  slots
}

// It stops at the first load for which there's no slot whose wash `starts` in time.
fn earliest_slots(db: State, starts: Span, needs_drying: [Bool]) -> List<Slot> {
  spec period = with_time_to_finish(starts)
  spec window = Window { period, closed_hours: db.room.closed_hours_during(period) }
  claim is_earliest_plan(db, window, starts.end, needs_drying, result)

  var laundry = db.planner_for(with_time_to_finish(starts))
  var slots = laundry.plan(needs_drying)
  prove is_earliest_plan(db, window, period.end, needs_drying, slots)
  spec whole_plan = slots
  if slots.find_where(it => starts.end <= it.start()) is some(too_late) { slots.truncate(too_late) }
  proof cuts_plan(db, window, starts.end, needs_drying, whole_plan, slots)
  slots
}

// A limit on when washes start only cuts the earliest plan short, at the first that's too late.
proof fn cuts_plan(
  db: State,
  window: Window,
  start_before: Minute,
  needs_drying: [Bool],
  whole: [Slot],
  kept: [Slot],
) {
  require is_earliest_plan(db, window, window.period.end, needs_drying, whole)
    and start_before <= window.period.end
  require kept.size <= whole.size and every i in 0..kept.size {
    identical(kept[i], whole[i]) and kept[i].wash.start < start_before
  }

  require kept.size == whole.size or start_before <= whole[kept.size].wash.start
  claim is_earliest_plan(db, window, start_before, needs_drying, kept)
}

// The period in which the runs of a load may fall, if its wash `starts` in time.
fn with_time_to_finish(starts: Span) -> Span {
  // So it rules out no load whose wash starts in time.
  claim result.start == starts.start and every cycle: CycleMinutes {
    every wait: WaitMinutes { starts.end + cycle + wait + cycle <= result.end }
  }

  Span { ..starts, end: starts.end + longest_load }
}

// Each load in turn has a slot that could be booked, and none that the loads before it have left
// starts sooner. If the plan is short, the next load has no slot at all. Each wash has to
// `start_before` that minute, but may finish after it.
spec fn is_earliest_plan(
  db: State,
  window: Window,
  start_before: Minute,
  needs_drying: [Bool],
  plan: [Slot],
) -> Bool {
  has_nothing_sooner = every turn in 0..min(plan.size + 1, needs_drying.size) {
    every other: Slot {
      if other.is_dried() == needs_drying[turn]
          and other.wash.start < start_before
          and db.could_offer(other, window)
          and planner.is_left_by(plan, turn, other) {
        turn < plan.size and plan[turn].wash.start <= other.wash.start
      }
    }
  }

  has_nothing_sooner and planner.are_apart(plan) and every i, planned in plan {
    planned.wash.start < start_before
      and db.could_offer(planned, window)
      and needs_drying.get(i) == planned.is_dried()
  }
}

// When a wash may start: from when the resident can, to the end of the last day that can be booked.
fn allowed_starts(db: State, now: Minute, request: Request) -> Span {
  claim if succeeds { now < result.start }

  clock = db.room.clock()
  today = clock.read(now).day
  last_day = db.room.last_bookable_day(today)
  if request.day < today { fail calls.invalid("That day has already passed.") }
  if request.day > last_day {
    fail calls.invalid("You can book up to {db.room.days_ahead.with_noun("day", "days")} ahead.")
  }

  // A plan for "now" starts at the next five-minute mark, so that it keeps still while it's read.
  soonest = now - now.floor_mod(5) + 5
  asked = clock.minute_meant(now, request.day, request.time else wall_clock.midnight)
  Span { start: max(soonest, asked), end: clock.whole_day(last_day).end }
}

fn why_no_slot(db: State, placed: Int, is_dried: Bool) -> Text {
  machines = db.all_machines()
  if not machines.any(it => it.works_as(:washer)) { return "No washer is working at the moment." }
  if is_dried and not machines.any(it => it.works_as(:dryer)) {
    return "No dryer is working at the moment. You can still book a wash without drying."
  }

  if placed == 0 {
    return "Nothing is free from then until the last day that can be booked."
  }

  "There's only room for {placed.with_noun("load", "loads")}. Try fewer, or an earlier start."
}
