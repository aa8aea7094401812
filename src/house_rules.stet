// Reading and changing the room's hours and rules.
import calls { Edit }
import tzdata
import server/backend { Staff, User }
import ./access
import ./room { Room }
import ./state { State }
import ./wall_clock { WallClock }

export query get(user: User, db: State) -> Room {
  access.check_let_in(user)
  db.room
}

export query zones(_: Staff) -> List<Text> { tzdata.names() }

// allow(mass-assignment): A caretaker may set every field of the room.
export mutation update(_: Staff, edit db: State, change: Edit<Room>) -> Room {
  db.room = change.over(db.room)
  if WallClock.in_zone(db.room.zone) is none {
    fail calls.invalid("Choose a time zone from the list, such as Europe/Berlin.", field: "zone")
  }

  db.room
}
