// What caretakers and admins do to other people's accounts. Each can change those of a lower rank,
// and admins can also demote or disable each other. Nobody can change their own, so an admin is
// always left.
//
// Nothing here sets a password or an address, since whoever can do that can sign in as anyone, and
// read what's private to them. People choose their own passwords, by a link that's mailed to them.
import calls
import fields
import server/backend { After, Staff, Tx, User }
import server/members
import server/password_reset
import ./access
import ./account { Apartment, UserName }
import ./account_mail
import ./oversight
import ./refit
import ./roles { Role }
import ./state { database, Profile, State }

// If the role went to whoever joined first, a stranger could take over a new server. If no admin
// can sign in, a new ADMIN_EMAIL adds another, who can then disable the old ones.
pub fn add_first_admin() {
  members.add_admin_from_env_with(
    "ADMIN_EMAIL",
    "ADMIN_PASSWORD",
    database,
    Role.admin.rank(),
    (draft, admin) => {
      draft.state.set_profile(admin.id, Profile { name: "Admin", apartment: "" })
    },
  )
}

pub data Person {
  key id: Text,
  name: Text,
  apartment: Text,
  email: Text,
  role: Role,
  is_invited: Bool,
  is_disabled: Bool,
  may_change: Bool,
}

pub Person is fields.Fields

export query list(staff: Staff) -> List<Person> {
  viewer = User.of_staff(staff)
  database.members().list().items.map(member => {
    profile = access.profile(database.state(), viewer, member.id)
    Person {
      id: member.id,
      name: profile?.name else "",
      apartment: profile?.apartment else "",
      email: member.name,
      role: roles.with_rank(member.role),
      is_invited: member.invited,
      is_disabled: member.disabled,
      may_change: member.role < staff.role or (access.is_admin(viewer) and member.id != staff.id),
    }
  })
}

export query waiting_count(_: Staff) -> Int {
  everyone = database.members().list().items
  everyone.count(member => member.role == Role.waiting.rank() and not member.disabled)
}

// This never lowers a role, so it's harmless from a screen that's out of date.
export mutation let_in(staff: Staff, edit _db: State, edit tx: Tx, id: Text) {
  if not is_waiting(tx, id) { return }
  members.set_role(edit tx, id, Role.resident.rank(), members.as_staff(staff), database)
}

export mutation turn_away(staff: Staff, edit _db: State, edit tx: Tx, id: Text) {
  if not is_waiting(tx, id) { fail calls.invalid("They've already been let in.") }
  members.disable(edit tx, id, members.as_staff(staff), database)
}

fn is_waiting(tx: Tx, id: Str) -> Bool {
  rank = tx.members.get(id)?.role else fail calls.not_found("That account has been removed.")
  rank == Role.waiting.rank()
}

// Adds a member, and mails them a link. Until they've used it, inviting them again sends a new one.
// Checking the mail settings needs a port, which a transaction can't use. So this returns `After`,
// and Invitation's `save` is the transaction.
export mutation invite(
  _: Staff,
  name: UserName,
  apartment: Apartment,
  email: Text,
  role: Role,
) -> After<Invitation, ()> {
  account_mail.check_can_send()
  After(Invitation { profile: Profile { name, apartment }, email, role })
}

data Invitation { profile: Profile, email: Text, role: Role }

Invitation is backend.Change {
  fn save(self, staff: Staff, edit db: State, edit tx: Tx) {
    if @role is not :resident { roles.check_at_least(staff.role, :admin) }
    member = password_reset.invite(edit tx, @email, members.as_staff(staff), database)
    members.set_role(edit tx, member.id, @role.rank(), members.as_staff(staff), database)
    db.set_profile(member.id, @profile)
  }
}

// Removes someone who hasn't accepted, which ends their link and frees their address.
export mutation withdraw(staff: Staff, edit db: State, edit tx: Tx, id: Text) {
  members.withdraw_invitation(edit tx, id, members.as_staff(staff), database)
  db.profiles.remove(id)
}

export mutation set_role(staff: Staff, edit _db: State, edit tx: Tx, id: Text, role: Role) {
  roles.check_at_least(staff.role, :admin)
  members.set_role(edit tx, id, role.rank(), members.as_staff(staff), database)
}

// For someone who has left. They're signed out and can't sign in, and their machines are freed.
export mutation set_disabled(
  staff: Staff,
  edit db: State,
  edit tx: Tx,
  id: Text,
  is_disabled: Bool,
) {
  if is_disabled {
    members.disable(edit tx, id, members.as_staff(staff), database)
    oversight.cancel_all_of(edit db, edit tx, id)
    refit.rescue_dryings(edit db, edit tx)
  } else {
    members.enable(edit tx, id, members.as_staff(staff), database)
  }
}
