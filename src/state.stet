// What the server saves, and the rules that it follows. Rows are held in memory, and each change is
// synced to a log on disk before the reply is sent.
import server/backend_uploads { SavedFile }
import server/members
import server/private_rows { Private }
import server/saved_state
import server/store
import ../share/fields { Phone }
import ./matching { is_match }
import ./roles { Role }
import ./rows { Contact, Pairing, Request, RequestIndexes, Room, RoomIndexes, Seeker, Status }

// A form shows the message that follows each `where`.
pub type UserName = Text
  where not it.is_blank() and it.char_count() <= 100, "Enter a name of up to 100 characters."

pub type State {
  // By user id. Show these to others, and not email addresses.
  pub names: store.Table<Text, UserName> = store.Table(),
  pub seekers: store.Table<Text, Seeker> = store.Table(),  // by user id
  pub rooms: store.Table<Text, Room, store.InMemory, RoomIndexes> = store.Table(),  // by id
  pub photos: store.Table<(Text, Text), SavedFile> = store.Table(),  // by room id and id
  pub requests: store.Table<Pairing, Request, store.InMemory, RequestIndexes> = store.Table(),
  pub invitations: store.Table<Pairing, Moment> = store.Table(),  // when the host sent each

  // When each disabled account was disabled, by user id. A query can't see the accounts themselves.
  pub disabled: store.Table<Text, Moment> = store.Table(),

  // Only access.stet can look inside a Private row.
  pub seeker_phones: store.Table<Text, Private<Phone>> = store.Table(),  // by user id
  pub contacts: store.Table<Text, Private<Contact>> = store.Table(),     // by room id
}

pub State is store.Tables

pub const database = saved_state.Database<State>.new()

// Users sign in with an email address that they've shown is theirs. Their session is in a cookie.
pub const store_options: saved_state.Options = saved_state.Options {
  members: members.Options {
    token_transport: :cookie,
    names: :confirmed_emails,
    // So that an admin who leaves can be removed by another. Any admin can then demote or disable
    // the rest, so say that in your README.
    top_role: Role.admin.rank(),
  },
}

pub State is saved_state.Stored {
  keeps_members = true
  keeps_jobs = true
  keeps_files = true
  staff_role = Role.staff.rank()  // The lowest rank for an export that takes `Staff`.

  // This runs after every change, whichever mutation, job or sign-up made it. If a rule is broken,
  // nothing is saved. To add a rule, copy one of these, and test it in state.tests.
  fn rules(before: State, after: State, edit tx: saved_state.Tx) {
    // A new table won't compile until it's listed here. Give it a rule, or write `name: _`.
    State {
      names,
      seekers,
      rooms,
      photos,
      requests,
      invitations,
      disabled,
      seeker_phones,
      contacts,
    } = after

    only_own_name = names.all_changes(before.names, (member_id, _, _) => member_id == tx.user_id)
    tx.guard_rule(
      "only staff can set someone else's name",
      only_own_name or tx.role >= Role.staff.rank(),
    )

    only_by_staff = disabled.all_changes(before.disabled, (_, _, _) => tx.role >= Role.staff.rank())
    tx.guard_rule("only staff can take someone off the board", only_by_staff)

    only_own_profile = seekers.all_changes(before.seekers, (id, _, _) => id == tx.user_id)
      and seeker_phones.all_changes(before.seeker_phones, (id, _, _) => id == tx.user_id)
    kept_own_profile = tx.keeps_rule("only a seeker can change their profile", only_own_profile)
    proved require kept_own_profile

    only_own_rooms = rooms.all_old_rows(before.rooms, room => room.host_id == tx.user_id)
      and rooms.all_new_values(before.rooms, room => room.host_id, id => id == tx.user_id)
      and photos.all_changes(before.photos, (key, _, _) => before.is_host(tx.user_id, key.0))
      and contacts.all_changes(before.contacts, (room_id, _, _) => {
        before.is_host(tx.user_id, room_id) or after.is_host(tx.user_id, room_id)
      })

    kept_own_rooms = tx.keeps_rule("only its host can change a room", only_own_rooms)
    proved require kept_own_rooms

    by_the_host = invitations.all_changes(before.invitations, (pairing, _, _) => {
      before.is_host(tx.user_id, pairing.0)
    })

    tx.guard_rule("only its host can invite someone to a room", by_the_host)

    by_the_right_side = requests.all_changes(before.requests, (pairing, _, request) => {
      (room_id, seeker_id) = pairing
      match request?.status {
        some(:waiting) | some(:withdrawn) => seeker_id == tx.user_id
        some(:accepted) | some(:declined) | none => before.is_host(tx.user_id, room_id)
      }
    })

    kept_sides = tx.keeps_rule(
      "only the seeker asks or withdraws, and only the host answers",
      by_the_right_side,
    )
    proved require kept_sides

    in_order = requests.all_changes(before.requests, (_, earlier, later) => {
      match later?.status {
        some(:accepted) => earlier?.status == :waiting
        some(:waiting) | some(:withdrawn) => earlier?.status != :declined
        some(:declined) | none => earlier is not none
      }
    })

    kept_order =
      tx.keeps_rule("only a waiting request is accepted, and a declined one stays so", in_order)
    proved require kept_order

    only_while_fitting = requests.all_changes(before.requests, (pairing, _, request) => {
      (room_id, seeker_id) = pairing
      request?.status is not (some(:waiting) | some(:accepted)) or after.fits(room_id, seeker_id)
    })

    kept_fit =
      tx.keeps_rule("a request that's ruled out isn't made or accepted", only_while_fitting)
    proved require kept_fit
  }
}

pub fn State.is_host(self, user_id: Str, room_id: Str) -> Bool {
  @rooms.get(room_id) is some(room) and room.host_id == user_id
}

// Whether a room and a seeker pass in both directions, going by their answers as they are now.
pub fn State.fits(self, room_id: Str, seeker_id: Str) -> Bool {
  // The rules and the mutations both call this, so only this claim would notice a mistake in it.
  claim result
    == (@rooms.row(room_id) is some(home)
      and @seekers.row(seeker_id) is some(person)
      and (every given in home.lifestyle.answers { not person.lifestyle.dealbreakers.has(given) })
      and (every given in person.lifestyle.answers { not home.lifestyle.dealbreakers.has(given) }))

  room = @rooms.get(room_id) else return false
  seeker = @seekers.get(seeker_id) else return false
  is_match(room.lifestyle, seeker.lifestyle)
}
