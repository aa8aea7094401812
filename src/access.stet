// Who may see and do what. Queries and mutations get other people's rows from these functions, and
// don't test the user themselves.
import calls
import server/backend { Staff, User }
import server/private_rows { Private }
import ./closure { Closure }
import ./roles { Role }
import ./slot { Slot }
import ./span { Minute, Span }
import ./state { Load, Notice, Profile, State }

pub fn is_let_in(user: User) -> Bool { user.role >= Role.resident.rank() }
pub fn is_caretaker(user: User) -> Bool { user.role >= Role.caretaker.rank() }
pub fn is_admin(user: User) -> Bool { user.role >= Role.admin.rank() }

// Anyone can make an account, so having one gives no right to see the room.
pub fn check_let_in(user: User) {
  if not is_let_in(user) {
    fail calls.forbidden("You've joined. Now the caretaker has to let you in.").with_code("waiting")
  }
}

// Someone's name and apartment are for them and the caretakers, and not for their neighbors.
pub fn profile(db: State, user: User, id: Str) -> Profile? {
  claim if result is not none {
    db.profiles.row(id)?.owner == user.id or user.role >= Role.caretaker.rank()
  }

  stored = try db.profiles.get(id)
  reader = private_rows.read_as(if is_caretaker(user) { stored.owner } else { user.id })
  copy try stored.read(reader)
}

// The user's loads that aren't done yet, with their ids.
pub fn own_loads(db: State, user: User, now: Minute) -> List<(Text, Load)> {
  check_let_in(user)
  db.loads_of(user.id, now)
}

// A neighbor's load gets the same answer as one that doesn't exist.
pub fn own_load(db: State, user: User, id: Str) -> Load {
  check_let_in(user)
  if db.loads.get(id) is some(load) and load.owner_id == user.id { return load }
  fail calls.not_found("That load is no longer booked.")
}

// Whose a load is, as far as the user may know. Who washes when says who is at home, so only
// caretakers get a name.
pub type Holder = you | neighbor | named(Text)

// All the slots that are booked in a period, without their ids or their owners' ids.
pub fn slots_during(db: State, user: User, period: Span) -> List<(Slot, Holder)> {
  check_let_in(user)
  db.loads_during(period).map(((_, load)) => (load.slot, holder_of(db, user, load)))
}

fn holder_of(db: State, user: User, load: Load) -> Holder {
  if load.owner_id == user.id { return :you }
  if profile(db, user, load.owner_id) is some(owner) { :named(owner.label()) } else { :neighbor }
}

// Whose a load is, for a caretaker.
pub fn owner_of(db: State, staff: Staff, load: Load) -> Text {
  profile(db, User.of_staff(staff), load.owner_id)?.label() else "A former resident"
}

pub fn closures_during(db: State, user: User, period: Span) -> List<(Text, Closure)> {
  check_let_in(user)
  db.closures_during(period)
}

// The user's notices with their ids, newest first.
pub fn own_notices(db: State, user: User) -> List<(Text, Notice)> {
  rows = db.notices.all().under(user.id).reversed().to_list()
  rows.filter_map((((_, id), stored)) => (id, try own_notice(user, stored)))
}

pub fn own_notice(user: User, stored: Private<Notice>) -> Notice? {
  claim if result is not none { stored.owner == user.id }

  copy try stored.read(private_rows.read_as(user.id))
}
