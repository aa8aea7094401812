// Joining, signing in, and a user's own account.
import calls { Edit }
import server/backend { Password, Session, User }
import ../share/joining { anyone_may_join }
import ./access
import ./account_mail
import ./state { database, Profile, State }

pub type UserName = state.UserName
pub type Apartment = state.Apartment

pub data Details { name: UserName, apartment: Apartment }
pub data Me { details: Details, is_let_in: Bool, is_caretaker: Bool, is_admin: Bool }

export query me(user: User, db: State) -> Me {
  Me {
    details: own_details(db, user),
    is_let_in: access.is_let_in(user),
    is_caretaker: access.is_caretaker(user),
    is_admin: access.is_admin(user),
  }
}

export mutation update(user: User, edit db: State, change: Edit<Details>) -> Details {
  details = change.over(own_details(db, user))
  db.set_profile(user.id, Profile { name: details.name, apartment: details.apartment })
  details
}

fn own_details(db: State, user: User) -> Details {
  profile = access.profile(db, user, user.id) else panic("every account is made with a profile")
  Details { name: profile.name, apartment: profile.apartment }
}

// The page calls this twice: the first call mails a code, and the second brings it. Without that, a
// stranger could take someone's address, and be given their records by staff who go by it. The
// function that's passed last runs in the transaction that adds the user. It can refuse them or
// save rows.
export mutation join(
  edit session: Session,
  name: UserName,
  apartment: Apartment,
  email: Text,
  password: Password,
  code: Text?,
) by anyone {
  safe to repeat

  if not anyone_may_join { fail calls.forbidden("You need an invitation to join.") }
  account_mail.check_can_send()
  backend.sign_up_with_code(edit session, email, password, code, database, (draft, user) => {
    draft.state.set_profile(user.id, Profile { name, apartment })
  })
}

export mutation sign_in(edit session: Session, email: Text, password: Password) by anyone {
  safe to repeat

  backend.sign_in(edit session, email, password, database)
}

export mutation change_password(
  edit session: Session,
  user: User,
  old_password: Password,
  new_password: Password,
) {
  backend.change_password(edit session, user, old_password, new_password, database, (_, _) => {})
}
