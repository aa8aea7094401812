// What residents are told when someone else changes one of their loads.
import server/backend { Tx, User }
import server/private_rows { Private }
import ./access
import ./notice_mail
import ./state { State }

pub data ShownNotice { key id: Text, text: Text }

// The newest comes first.
export query mine(user: User, db: State) -> List<ShownNotice> {
  access.own_notices(db, user).map(((id, notice)) => ShownNotice { id, text: notice.text })
}

export mutation dismiss(user: User, edit db: State, id: Text) { db.notices.remove((user.id, id)) }

pub fn tell(
  edit db: State,
  edit tx: Tx,
  person_id: Text,
  take text: Text,
  changed_load: Text? = none,
) {
  claim db.keeps_notices_of(old db)
  claim if changed_load is some(load_id) { db.has_told_since(old db, person_id, load_id) }

  notice_mail.queue(edit tx, person_id, text)
  key = (person_id, tx.new_id())
  db.notices.insert(key, Private(person_id, state.Notice { text, changed_load }))
  prove if changed_load is some(load_id) { db.is_notice_of(key, person_id, load_id) }
}
