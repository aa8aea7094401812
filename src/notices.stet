// What residents are told when someone else changes one of their loads.
import server/backend { Tx, User }
import server/private_rows { Private }
import ./access
import ./notice_mail
import ./state { State }

pub data ShownNotice { key id: Text, text: Text }

// The newest comes first.
export query mine(user: User, db: State) -> List<ShownNotice> {
  access.own_notices(db, user).map(((id, notice)) => ShownNotice { id, text: notice.text })
}

export mutation dismiss(user: User, edit db: State, id: Text) { db.notices.remove((user.id, id)) }

pub fn tell(edit db: State, edit tx: Tx, person_id: Str, take text: Text) {
  notice_mail.queue(edit tx, person_id, text)
  db.notices.insert((person_id, tx.new_id()), Private(person_id, state.Notice { text }))
}
