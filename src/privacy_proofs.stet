// Proves that an address, a phone number or the hiding of a room makes no difference to anyone who
// may not see it. Each proof makes one call in two States, and compares what happens. Nothing calls
// this code.
import server/backend { Tx, User }
import server/private_rows { Private }
import ../share/fields { Phone }
import ./access
import ./board { ShownRoom }
import ./every_call { Read, Write, perform, reply_to }
import ./rows { Contact, Room }
import ./state { State }

// Some other value for a room's contact details, a seeker's number, or whether they've hidden a
// room.
pub type Secret =
  | contact(room_id: Text, Private<Contact>)
  | phone(seeker_id: Text, Private<Phone>)
  | hiding(room_id: Text, seeker_id: Text, hidden_at: Moment?)

// Rules 3 and 12 in NOTES.md. This doesn't call access.stet, or a mistake there would change the
// rules too.
spec fn Secret.is_open_to(self, db: State, user_id: Str) -> Bool {
  match self {
    :contact(room_id, _) => db.rooms.row(room_id) is some(room)
      and (room.host_id == user_id
        or (db.requests.row((room_id, user_id))?.status == :accepted
          and db.disabled.row(room.host_id) is none))
    :phone(seeker_id, _) => seeker_id == user_id or any room_id: Text {
      db.rooms.row(room_id)?.host_id == user_id
        and db.requests.row((room_id, seeker_id))?.status == :accepted
        and db.disabled.row(seeker_id) is none
    }
    :hiding(_, seeker_id, _) => seeker_id == user_id
  }
}

spec fn same_but_for_secrets(one: State, two: State) -> Bool {
  State { contacts, seeker_phones, hidden_rooms, .. } = one
  identical(one, State { ..two, contacts, seeker_phones, hidden_rooms })
}

// Whether the functions that give out a secret tell this user the same in both States.
spec fn look_alike(one: State, two: State, user: User) -> Bool {
  same_but_for_secrets(one, two)
    and identical(access.own_phone(one, user), access.own_phone(two, user))
    and identical(access.own_details(one, user), access.own_details(two, user))
    and (every id: Text {
      one.hidden_rooms.row((id, user.id)) == two.hidden_rooms.row((id, user.id))
    })
    and (every id: Text {
      identical(access.room_contact(one, user, id), access.room_contact(two, user, id))
    })
    and (every room_id: Text {
      every id: Text {
        identical(
          access.seeker_phone(one, user, room_id, id),
          access.seeker_phone(two, user, room_id, id),
        )
      }
    })
}

// The first half of each proof below: changing what the user may not see leaves a State that looks
// alike to them.
pub fn change_secret(edit db: State, user: User, secret: Secret) {
  proved require not secret.is_open_to(db, user.id)
  claim look_alike(old db, db, user)

  match secret {
    :contact(room_id, other) => db.contacts.put(room_id, other)
    :phone(seeker_id, other) => db.seeker_phones.put(seeker_id, other)
    :hiding(room_id, seeker_id, some(at)) => db.hidden_rooms.put((room_id, seeker_id), at)
    :hiding(room_id, seeker_id, none) => db.hidden_rooms.remove((room_id, seeker_id))
  }
}

// ## Reads

pub fn no_read_tells(one: State, two: State, user: User, asked: Read) -> ProofOnly<Bool>
    fails nothing {
  proved require look_alike(one, two, user)
  claim result

  if asked is :rooms { return no_board_tells(one, two, user) }
  (first, second) = (reply_to(user, one, asked), reply_to(user, two, asked))
  proof_only(identical(first, second))
}

// The seeker's board is the one read that sifts a list by what's hidden, which takes more steps.
fn no_board_tells(one: State, two: State, user: User) -> ProofOnly<Bool> fails nothing {
  proved require look_alike(one, two, user)
  claim result

  proof same_rooms_hidden(one, two, user)
  prove every id: Text {
    every room: Room {
      identical(ShownRoom(one, user, id, room), ShownRoom(two, user, id, room))
    }
  }

  (first, second) = (reply_to(user, one, :rooms), reply_to(user, two, :rooms))
  proof_only(identical(first, second))
}

proof fn same_rooms_hidden(one: State, two: State, user: User) {
  require look_alike(one, two, user)
  claim identical(access.room_sides(one, user), access.room_sides(two, user))
  claim identical(
    access.unhidden_matching_rooms(one, user),
    access.unhidden_matching_rooms(two, user),
  )

  spec on_board = access.rooms_on_board(one, user.id)
  prove identical(on_board, access.rooms_on_board(two, user.id))
  filter_same(
    on_board,
    ((id, _)) => one.hidden_rooms.row((id, user.id)) is none,
    ((id, _)) => two.hidden_rooms.row((id, user.id)) is none,
  )

  prove identical(access.rooms_not_hidden(one, user.id), access.rooms_not_hidden(two, user.id))
  filter_same(
    on_board,
    ((id, _)) => one.hidden_rooms.row((id, user.id)) is not none,
    ((id, _)) => two.hidden_rooms.row((id, user.id)) is not none,
  )

  prove identical(access.rooms_hidden(one, user.id), access.rooms_hidden(two, user.id))
}

// ## Writes

// Two changes that are about to begin, one in each State.
pub data Twins { user: User, one: State, one_tx: Tx, two: State, two_tx: Tx }

spec fn Twins.are_alike(self) -> Bool {
  look_alike(@one, @two, @user) and identical(@one_tx, @two_tx)
}

inline fn Twins.get_same_reply(edit self, write: Write) -> ProofOnly<Bool> {
  first = perform(@user, edit @one, edit @one_tx, write)
  second = perform(@user, edit @two, edit @two_tx, write)
  proof_only(identical(first, second))
}

// One proof of all the writes is too long for the prover, so this takes them in groups.
pub fn no_write_tells(edit twins: Twins, write: Write) -> ProofOnly<Bool> fails nothing {
  proved require twins.are_alike()
  claim result

  match write.group() {
    :profile => no_profile_tells(edit twins, write)
    :listing => no_listing_tells(edit twins, write)
    :upkeep => no_upkeep_tells(edit twins, write)
    :invitation => no_invitation_tells(edit twins, write)
    :asking => no_asking_tells(edit twins, write)
    :withdrawal => no_withdrawal_tells(edit twins, write)
    :answer => no_answer_tells(edit twins, write)
  }
}

fn no_profile_tells(edit twins: Twins, write: Write) -> ProofOnly<Bool> {
  proved require twins.are_alike() and write.group() is :profile
  claim result

  twins.get_same_reply(write)
}

fn no_listing_tells(edit twins: Twins, write: Write) -> ProofOnly<Bool> {
  proved require twins.are_alike() and write.group() is :listing
  claim result

  twins.get_same_reply(write)
}

fn no_upkeep_tells(edit twins: Twins, write: Write) -> ProofOnly<Bool> {
  proved require twins.are_alike() and write.group() is :upkeep
  claim result

  twins.get_same_reply(write)
}

fn no_invitation_tells(edit twins: Twins, write: Write) -> ProofOnly<Bool> {
  proved require twins.are_alike() and write.group() is :invitation
  claim result

  twins.get_same_reply(write)
}

fn no_asking_tells(edit twins: Twins, write: Write) -> ProofOnly<Bool> {
  proved require twins.are_alike() and write.group() is :asking
  claim result

  twins.get_same_reply(write)
}

fn no_withdrawal_tells(edit twins: Twins, write: Write) -> ProofOnly<Bool> {
  proved require twins.are_alike() and write.group() is :withdrawal
  claim result

  twins.get_same_reply(write)
}

fn no_answer_tells(edit twins: Twins, write: Write) -> ProofOnly<Bool> {
  proved require twins.are_alike() and write.group() is :answer
  claim result

  twins.get_same_reply(write)
}
