// Reading and changing the room's hours and rules.
import calls { Edit }
import tzdata
import server/backend { Staff, Tx, User }
import ./access
import ./cause { Cause }
import ./refit
import ./room { Room }
import ./span { Minute, minute_of }
import ./state { State }
import ./wall_clock { WallClock }
import ./warnings

export query get(user: User, db: State) -> Room {
  access.check_let_in(user)
  db.room
}

export query zones(_: Staff) -> List<Text> { tzdata.names() }

// allow(mass-assignment): A caretaker may set every field of the room.
export mutation update(
  staff: Staff,
  edit db: State,
  edit tx: Tx,
  agreed_warning: Text,
  change: Edit<Room>,
) -> Room {
  claim if succeeds { refit.is_settled(old db, db, minute_of((old tx).now)) }
  claim if succeeds { db.late_dryings(minute_of((old tx).now)).is_empty() }
  claim if succeeds {
    warnings.warns_first(old db, db, minute_of((old tx).now), agreed_warning)
  }

  before = copy db
  db.room = change.over(db.room)
  if WallClock.in_zone(db.room.zone) is none {
    fail calls.invalid("Choose a time zone from the list, such as Europe/Berlin.", field: "zone")
  }

  reason = "The room's hours or rules have changed."
  cause = Cause { reason, old_clock: before.room.clock() }
  losses = refit.settle(edit db, edit tx, before, cause)

  // The moves may have shortened a wait, so this follows them. It comes before the warning, so that
  // nobody agrees to a change that's then refused.
  check_waits(db, minute_of(tx.now))
  warnings.check_agreed(db, staff, losses, agreed_warning)
  db.room
}

fn check_waits(db: State, now: Minute) {
  last = db.late_dryings(now).max_by(dry => dry.start) else return
  later = db.room.clock().describe_time(last.start)
  fail calls.invalid(
    "A load that has begun has a longer wait. Try again at {later}.",
    field: "longest_wait",
  )
}
