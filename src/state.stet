// What the server saves, and the rules that it follows. Rows are held in memory, and each change is
// synced to a log on disk before the reply is sent.
import server/members
import server/private_rows { Private }
import server/saved_state
import server/store
import ../share/fields { Phone }
import ./roles { Role }
import ./rows { Contact, Room, RoomIndexes, Seeker }

// A form shows the message that follows each `where`.
pub type UserName = Text
  where not it.is_blank() and it.char_count() <= 100, "Enter a name of up to 100 characters."

pub type State {
  // By user id. Show these to others, and not email addresses.
  pub names: store.Table<Text, UserName> = store.Table(),
  pub seekers: store.Table<Text, Seeker> = store.Table(),                           // by user id
  pub rooms: store.Table<Text, Room, store.InMemory, RoomIndexes> = store.Table(),  // by id

  // Only access.stet can look inside a Private row.
  pub seeker_phones: store.Table<Text, Private<Phone>> = store.Table(),  // by user id
  pub contacts: store.Table<Text, Private<Contact>> = store.Table(),     // by room id
}

pub State is store.Tables

pub const database = saved_state.Database<State>.new()

// Users sign in with an email address that they've shown is theirs. Their session is in a cookie.
pub const store_options: saved_state.Options = saved_state.Options {
  members: members.Options {
    token_transport: :cookie,
    names: :confirmed_emails,
    // So that an admin who leaves can be removed by another. Any admin can then demote or disable
    // the rest, so say that in your README.
    top_role: Role.admin.rank(),
  },
}

pub State is saved_state.Stored {
  keeps_members = true
  keeps_jobs = true
  staff_role = Role.staff.rank()  // The lowest rank for an export that takes `Staff`.

  // This runs after every change, whichever mutation, job or sign-up made it. If a rule is broken,
  // nothing is saved. To add a rule, copy one of these, and test it in state.tests.
  fn rules(before: State, after: State, edit tx: saved_state.Tx) {
    // A new table won't compile until it's listed here. Give it a rule, or write `name: _`.
    State { names, seekers, rooms, seeker_phones, contacts } = after

    only_own_name = names.all_changes(before.names, (member_id, _, _) => member_id == tx.user_id)
    tx.guard_rule(
      "only staff can set someone else's name",
      only_own_name or tx.role >= Role.staff.rank(),
    )

    only_own_profile = seekers.all_changes(before.seekers, (id, _, _) => id == tx.user_id)
      and seeker_phones.all_changes(before.seeker_phones, (id, _, _) => id == tx.user_id)
    kept_own_profile = tx.keeps_rule("only a seeker can change their profile", only_own_profile)
    proved require kept_own_profile

    only_own_rooms = rooms.all_old_rows(before.rooms, room => room.host_id == tx.user_id)
      and rooms.all_new_values(before.rooms, room => room.host_id, id => id == tx.user_id)
      and contacts.all_changes(before.contacts, (room_id, _, _) => {
        before.is_host(tx.user_id, room_id) or after.is_host(tx.user_id, room_id)
      })

    kept_own_rooms = tx.keeps_rule("only its host can change a room", only_own_rooms)
    proved require kept_own_rooms
  }
}

pub fn State.is_host(self, user_id: Str, room_id: Str) -> Bool {
  @rooms.get(room_id) is some(room) and room.host_id == user_id
}
