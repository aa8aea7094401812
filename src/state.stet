// What the server saves, and the rules that it follows. Rows are held in memory, and each change is
// synced to a log on disk before the reply is sent.
import server/members
import server/private_rows { Private }
import server/saved_state
import server/store
import ./machine { Machine }
import ./roles { Role }
import ./room { Room, usual_room }

// A form shows the message that follows each `where`.
pub type UserName = Text
  where not it.is_blank() and it.char_count() <= 100, "Enter a name of up to 100 characters."

pub type Apartment = Text where it.char_count() <= 12, "Keep the apartment to 12 characters."

// The apartment is blank for someone who doesn't live in the building.
pub data Profile { name: UserName, apartment: Apartment }

pub type State {
  pub room: Room = usual_room,
  pub profiles: store.Table<Text, Private<Profile>> = store.Table(),  // by user id
  pub machines: store.Table<Text, Machine> = store.Table(),           // by id
}

pub State is store.Tables

pub const database = saved_state.Database<State>.new()

// Users sign in with an email address that they've shown is theirs. Their session is in a cookie.
pub const store_options: saved_state.Options = saved_state.Options {
  members: members.Options {
    token_transport: :cookie,
    names: :confirmed_emails,
    // So that an admin who leaves can be removed by another. Any admin can then demote or disable
    // the rest, so say that in your README.
    top_role: Role.admin.rank(),
  },
}

pub State is saved_state.Stored {
  keeps_members = true
  keeps_jobs = true
  staff_role = Role.caretaker.rank()  // The lowest rank for an export that takes `Staff`.

  // This runs after every change, whichever mutation, job or sign-up made it. If a rule is broken,
  // nothing is saved.
  fn rules(before: State, after: State, edit tx: saved_state.Tx) {
    State { room: _, profiles, machines } = after
    is_caretaker = tx.role >= Role.caretaker.rank()

    only_own_profile = profiles.all_changes(before.profiles, (id, _, _) => id == tx.user_id)
    tx.guard_rule(
      "only a caretaker can set someone else's profile",
      only_own_profile or is_caretaker,
    )

    same_machines = machines.all_changes(before.machines, (_, _, _) => false)
    same_room = same_machines and after.room == before.room
    tx.guard_rule("only a caretaker can change the room or its machines", same_room or is_caretaker)
  }
}

// The washers and then the dryers, each in the order that they were added.
pub fn State.all_machines(self) -> List<Machine> {
  @machines.all().values().sorted_by(it => Int(it.kind))
}

pub fn State.set_profile(edit self, id: Str, take profile: Profile) {
  @profiles.put(id, Private(id, profile))
}
