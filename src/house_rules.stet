// Reading and changing the room's hours and rules.
import calls { Edit }
import tzdata
import server/backend { Staff, Tx, User }
import ./access
import ./cause { Cause }
import ./load_news
import ./refit
import ./room { Room }
import ./span { minute_of }
import ./state { State }
import ./wall_clock { WallClock }
import ./warnings

export query get(user: User, db: State) -> Room {
  access.check_let_in(user)
  db.room
}

export query zones(_: Staff) -> List<Text> { tzdata.names() }

// allow(mass-assignment): A caretaker may set every field of the room.
export mutation update(
  staff: Staff,
  edit db: State,
  edit tx: Tx,
  agreed_warning: Text,
  change: Edit<Room>,
) -> Room {
  claim if succeeds { refit.is_settled(old db, db, minute_of((old tx).now)) }
  claim if succeeds { db.late_dryings(minute_of((old tx).now)).is_empty() }

  // Nothing is canceled or stranded before the caretaker has been warned.
  claim if succeeds and agreed_warning.is_empty() {
    refit.cancels_nothing(old db, db)
      and db.stranded_since(old db, minute_of((old tx).now)).is_empty()
  }

  before = copy db
  db.room = change.over(db.room)
  if WallClock.in_zone(db.room.zone) is none {
    fail calls.invalid("Choose a time zone from the list, such as Europe/Berlin.", field: "zone")
  }

  reason = "The room's hours or rules have changed."
  cause = Cause { reason, old_clock: before.room.clock() }
  canceled = refit.refit_loads(edit db, edit tx, before, cause)
  if db.late_dryings(minute_of(tx.now)).max_by(dry => dry.start) is some(last) {
    later = db.room.clock().describe_time(last.start)
    fail calls.invalid(
      "A load that has begun has a longer wait. Try again at {later}.",
      field: "longest_wait",
    )
  }

  load_news.tell_if_clock_moved(edit db, edit tx, cause.old_clock)
  load_news.tell_cleared(edit db, edit tx, before, cause)
  stranded = db.stranded_since(before, minute_of(tx.now))
  warnings.check_agreed(db, staff, cause, canceled, stranded, agreed_warning)
  load_news.tell_stranded(edit db, edit tx, stranded, cause)
  db.room
}
