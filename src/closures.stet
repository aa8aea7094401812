// Closing a machine or the room until a set time, and telling people what's closed.
import calls { Edit, Seen }
import time { Date }
import server/backend { Now, Staff, Tx, User }
import ./access
import ./cause { Cause }
import ./closure { Closure, ClosureReason }
import ./refit
import ./span { Minute, Span, minute_of }
import ./state { State }
import ./wall_clock { Reading, WallClock, days_after }
import ./warnings

// How far off a closure's end can be.
const most_days = 365

// What can be changed about a closure once it has been added.
pub data Details { start: Reading, end: Reading, reason: ClosureReason }

// With no `machine_id` or `machine_name`, it's of the whole room.
pub data ListedClosure {
  key id: Text,
  machine_id: Text?,
  machine_name: Text?,
  span: Span,
  details: Details,
}

fn ListedClosure.new(db: State, clock: WallClock, id: Text, saved: Closure) -> ListedClosure {
  ListedClosure {
    id,
    machine_id: saved.machine_id,
    machine_name: saved.machine_id.map(_ => db.subject_of(saved)),
    span: saved.span(),
    details: details_of(clock, saved),
  }
}

fn details_of(clock: WallClock, saved: Closure) -> Details {
  Details { start: clock.read(saved.start), end: clock.read(saved.end), reason: saved.reason }
}

// In order of start.
pub fn during(db: State, user: User, period: Span) -> List<ListedClosure> {
  clock = db.room.clock()
  listed = access.closures_during(db, user, period)
    .map(((id, saved)) => ListedClosure(db, clock, id, saved))
  listed.sorted_by(it => it.span.start)
}

// The closures that aren't over. The time comes from the server, so it's on the room's clock.
pub data Overview { closures: List<ListedClosure>, now: Minute, reading: Reading }

export query list(staff: Staff, now: Now, db: State) -> Overview {
  minute = minute_of(now)
  Overview {
    closures: during(db, User.of_staff(staff), span.from_then_on(minute)),
    now: minute,
    reading: db.room.clock().read(minute),
  }
}

// The closures that are on, or that begin on a day that can be booked.
export query upcoming(user: User, now: Now, db: State) -> List<ListedClosure> {
  (clock, minute) = (db.room.clock(), minute_of(now))
  last_day = db.room.last_bookable_day(clock.read(minute).day)
  during(db, user, Span { start: minute, end: clock.whole_day(last_day).end })
}

// With no `machine_id`, this closes the whole room.
export mutation add(
  staff: Staff,
  edit db: State,
  edit tx: Tx,
  agreed_warning: Text,
  machine_id: Text?,
  details: Details,
) {
  claim if succeeds { refit.is_settled(old db, db, minute_of((old tx).now)) }
  claim if succeeds {
    warnings.warns_first(old db, db, minute_of((old tx).now), agreed_warning)
  }

  if machine_id is some(id) and not db.machines.has(id) {
    fail calls.invalid("That machine has been removed.")
  }

  (clock, now) = (db.room.clock(), minute_of(tx.now))
  (start, end) = (read_start(clock, now, details.start), read_end(clock, now, details.end))
  check_order(start, end)
  added = Closure { machine_id, start, end, reason: details.reason }
  before = copy db
  db.closures.insert(tx.new_id(), added)

  cause = Cause { reason: announce(db, added, now), old_clock: clock }
  losses = refit.settle(edit db, edit tx, before, cause)
  warnings.check_agreed(db, staff, losses, agreed_warning)
}

export mutation update(
  staff: Staff,
  edit db: State,
  edit tx: Tx,
  id: Text,
  agreed_warning: Text,
  change: Edit<Details>,
) -> Details {
  claim if succeeds { refit.is_settled(old db, db, minute_of((old tx).now)) }
  claim if succeeds {
    warnings.warns_first(old db, db, minute_of((old tx).now), agreed_warning)
  }

  (clock, now) = (db.room.clock(), minute_of(tx.now))
  saved = db.closures.get(id) else fail calls.not_found("That closure has been removed.")
  check_not_over(saved, now)
  changed = with_details(saved, clock, now, change.over(details_of(clock, saved)))
  before = copy db
  db.closures.put(id, changed)

  cause = Cause { reason: announce(db, changed, now), old_clock: clock }
  losses = refit.settle(edit db, edit tx, before, cause)
  warnings.check_agreed(db, staff, losses, agreed_warning)
  details_of(clock, changed)
}

export mutation remove(staff: Staff, edit db: State, edit tx: Tx, seen: Seen<ListedClosure>) {
  claim if succeeds {
    identical(db, old db) or refit.is_settled(old db, db, minute_of((old tx).now))
  }

  claim if succeeds { db.keeps_loads_of(old db) }

  (id, clock, now) = (seen.value.id, db.room.clock(), minute_of(tx.now))
  saved = db.closures.get(id) else return
  seen.check_unchanged(ListedClosure(db, clock, id, saved))
  check_not_over(saved, now)
  before = copy db
  db.closures.remove(id)

  var reopened: Text? = none
  if saved.machine_id is some(machine_id) { reopened = db.note_reopening(before, machine_id, now) }
  reason =
    "The closure of {db.subject_of(saved)} {when_and_why(clock, saved, now)} has been removed."
  losses = refit.settle(edit db, edit tx, before, Cause { reason, old_clock: clock, reopened })

  // It only frees time, so there's no warning to agree to.
  warnings.check_agreed(db, staff, losses, agreed_warning: "")
}

// ## Reading its times

// A time that's left as it was keeps its instant, even if the clock shows it twice that night.
fn with_details(saved: Closure, clock: WallClock, now: Minute, wanted: Details) -> Closure {
  claim if succeeds { result.machine_id == saved.machine_id }
  claim if succeeds and saved.start <= now { result.start == saved.start }
  claim if succeeds and now < saved.start { now <= result.start }
  claim if succeeds and now < saved.end { now < result.end }

  var start = saved.start, end = saved.end
  if wanted.start != clock.read(saved.start) {
    if saved.start <= now {
      fail calls.invalid("It has begun, so its start can't be changed.")
    }

    start = read_start(clock, now, wanted.start)
  }

  if wanted.end != clock.read(saved.end) { end = read_end(clock, now, wanted.end) }
  check_order(start, end)
  Closure { ..saved, start, end, reason: wanted.reason }
}

fn read_start(clock: WallClock, now: Minute, typed: Reading) -> Minute {
  claim if succeeds { now <= result }

  today = clock.read(now).day
  if typed.day < today { fail calls.invalid("It can't start before today.") }
  check_is_near(typed, today)
  max(now, clock.minute_meant(now, typed.day, typed.time))
}

fn read_end(clock: WallClock, now: Minute, typed: Reading) -> Minute {
  claim if succeeds { now < result }

  today = clock.read(now).day
  check_is_near(typed, today)
  if today <= typed.day {
    end = clock.minute_meant(now, typed.day, typed.time)
    if now < end { return end }
  }

  fail calls.invalid("Its end has already passed.")
}

fn check_is_near(typed: Reading, today: Date) {
  if typed.day > days_after(today, most_days) {
    fail calls.invalid("It has to end at most {most_days} days after today.")
  }
}

fn check_order(start: Minute, end: Minute) {
  if end <= start { fail calls.invalid("It has to end after it starts.") }
}

fn check_not_over(saved: Closure, now: Minute) {
  if saved.end <= now { fail calls.invalid("That closure is already over.") }
}

// ## The reasons that are given to those whose loads it affects

fn announce(db: State, closure: Closure, now: Minute) -> Text {
  subject = if closure.machine_id is none { "The room" } else { db.subject_of(closure) }
  "{subject} is closed {when_and_why(db.room.clock(), closure, now)}."
}

fn when_and_why(clock: WallClock, closure: Closure, now: Minute) -> Text {
  start = if now < closure.start { "from {clock.describe(closure.start)} " } else { "" }
  "{start}until {clock.describe(closure.end)} ({closure.reason})"
}
