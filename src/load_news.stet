// The words of each notice about a load that someone else has changed.
import server/backend { Tx }
import ./cause { Cause }
import ./notices
import ./slot { Run, Slot }
import ./span { Minute, minute_of }
import ./state { Load, State }
import ./wall_clock { WallClock }

// The `load` is as it was before the move.
pub fn tell_moved(edit db: State, edit tx: Tx, id: Text, load: Load, moved: Slot, cause: Cause) {
  claim db.keeps_notices_of(old db) and db.has_told_since(old db, load.owner_id, id)

  start = cause.old_clock.describe(load.slot.start())
  text = "{cause.reason} Your load on {start} now has {describe_slot(db, moved)}."
  notices.tell(edit db, edit tx, load.owner_id, text, changed_load: id)
}

fn describe_slot(db: State, moved: Slot) -> Text {
  drying = moved.dry.map(dry => ", and then {describe_run(db, dry)}") else ""
  "{describe_run(db, moved.wash)}{drying}"
}

fn describe_run(db: State, run: Run) -> Text {
  name = db.machines.get(run.machine_id)?.name else "a machine"
  "{name} at {db.room.clock().describe_time(run.start)}"
}

pub fn tell_canceled(
  edit db: State,
  edit tx: Tx,
  id: Text,
  load: Load,
  reason: Str,
  clock: WallClock,
) {
  claim db.keeps_notices_of(old db) and db.has_told_since(old db, load.owner_id, id)

  start = clock.describe(load.slot.start())
  text = "Your load on {start} was canceled. {reason}"
  notices.tell(edit db, edit tx, load.owner_id, text, changed_load: id)
}

// For loads that have begun, and have to stay where the change has left them.
pub fn tell_stranded(edit db: State, edit tx: Tx, stranded: [(Text, Load)], cause: Cause) {
  claim db.keeps_notices_of(old db)
  claim if stranded.is_empty() { identical(db, old db) }

  advice = "Your load has begun and couldn't be moved, so please ask the caretaker for help."
  for (id, load) in stranded {
    invariant db.keeps_notices_of(old db)

    notices.tell(edit db, edit tx, load.owner_id, "{cause.reason} {advice}", changed_load: id)
  }
}

// For loads that were stranded `before` the change, and can now finish where they are.
pub fn tell_cleared(edit db: State, edit tx: Tx, before: State, cause: Cause) {
  claim db.keeps_notices_of(old db)

  now = minute_of(tx.now)
  for (id, load) in db.cleared_since(before, now) {
    invariant db.keeps_notices_of(old db)

    start = cause.old_clock.describe(load.slot.start())
    text = "{cause.reason} Your load on {start} {how_it_goes_on(db, load.slot, now)}"
    notices.tell(edit db, edit tx, load.owner_id, text, changed_load: id)
  }
}

fn how_it_goes_on(db: State, booked: Slot, now: Minute) -> Text {
  if booked.dry is some(dry) and dry.start <= now {
    dryer = db.machines.get(dry.machine_id) else panic("a load without its dryer is stranded")
    had_a_try = dryer.was_reopened_since(dry.start)
    caveat = if had_a_try { ", but couldn't get a whole new cycle" } else { "" }
    left = (dry.end - now).with_noun("minute is", "minutes are")
    return "can go ahead{caveat}. {left} left on {dryer.name}."
  }

  "can go ahead as booked."
}

// In a new time zone a load keeps its instant, and so the time that its owner reads may change.
pub fn tell_if_clock_moved(edit db: State, edit tx: Tx, old_clock: WallClock) {
  claim db.keeps_notices_of(old db)

  clock = db.room.clock()
  var owners = Set<Text>()
  for (_, load) in db.unfinished_loads(minute_of(tx.now)) {
    start = load.slot.start()
    if clock.read(start) != old_clock.read(start) { owners.add(load.owner_id) }
  }

  text = "The room's time zone is now {db.room.zone}, so please check the times of your loads."
  for owner in owners {
    invariant db.keeps_notices_of(old db)

    notices.tell(edit db, edit tx, owner, text)
  }
}
