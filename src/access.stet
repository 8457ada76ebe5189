// Who may see what, and ask about what. Queries and mutations get their rows from these functions,
// and don't test the user, or who is disabled, for themselves.
import calls
import server/backend { User }
import server/backend_uploads { SavedFile }
import server/private_rows
import ../share/fields { Phone }
import ./matching { is_match }
import ./rows { Contact, Pairing, Request, Room, Seeker, Side }
import ./state { State }

// A member whom staff have disabled isn't available. Nothing of theirs is shown but an acceptance.
fn is_available(db: State, member_id: Str) -> Bool { not db.disabled.has(member_id) }

// ## A member's own rows

pub fn own_seeker(db: State, user: User) -> Seeker? { db.seekers.get(user.id) }

pub fn own_rooms(db: State, user: User) -> List<(Text, Room)> {
  db.rooms.all_with_key(it => it.host, user.id).to_list()
}

pub fn own_room(db: State, user: User, room_id: Str) -> Room {
  if db.rooms.get(room_id) is some(room) and room.host_id == user.id { return room }
  fail calls.not_found("That room has been deleted, or isn't yours.")
}

// ## The board

// Who is on the board for this user, fitting or not. These share nothing with the code below, or a
// mistake there would change the rule too.
pub spec fn rooms_on_board(db: State, user_id: Str) -> [(Text, Room)] {
  db.rooms.entries().filter(((_, room)) => {
    room.is_listed and room.host_id != user_id and db.disabled.row(room.host_id) is none
  })
}

pub spec fn rooms_not_hidden(db: State, user_id: Str) -> [(Text, Room)] {
  rooms_on_board(db, user_id).filter(((id, _)) => db.hidden_rooms.row((id, user_id)) is none)
}

pub spec fn rooms_hidden(db: State, user_id: Str) -> [(Text, Room)] {
  rooms_on_board(db, user_id).filter(((id, _)) => db.hidden_rooms.row((id, user_id)) is not none)
}

pub spec fn seekers_on_board(db: State, user_id: Str) -> [(Text, Seeker)] {
  db.seekers.entries().filter(((id, seeker)) => {
    seeker.is_listed and id != user_id and db.disabled.row(id) is none
  })
}

fn is_offered_to(db: State, user: User, room: Room) -> Bool {
  room.is_listed and room.host_id != user.id and is_available(db, room.host_id)
}

// These include those who don't fit, so they stay in this file.
fn listed_rooms(db: State, user: User) -> List<(Text, Room)> {
  claim identical(result, rooms_on_board(db, user.id))

  db.rooms.all().to_list().filter(((_, room)) => is_offered_to(db, user, room))
}

fn unhidden_rooms(db: State, user: User) -> List<(Text, Room)> {
  claim identical(result, rooms_not_hidden(db, user.id))

  listed_rooms(db, user).filter(((id, _)) => not has_hidden(db, user, id))
}

fn listed_seekers(db: State, user: User) -> List<(Text, Seeker)> {
  claim identical(result, seekers_on_board(db, user.id))

  db.seekers.all()
    .to_list()
    .filter(((id, seeker)) => seeker.is_listed and id != user.id and is_available(db, id))
}

pub fn unhidden_matching_rooms(db: State, user: User) -> List<(Text, Room)> {
  claim every found in result {
    db.seekers.row(user.id) is some(me) and is_match(me.side(), found.1.side())
  }

  mine = (own_seeker(db, user) else return []).side()
  unhidden_rooms(db, user).filter(((_, room)) => is_match(mine, room.side()))
}

// Whether it's on the user's board, or would be if they hadn't hidden it.
pub fn is_matching_room(db: State, user: User, room_id: Str) -> Bool {
  room = db.rooms.get(room_id) else return false
  is_offered_to(db, user, room) and db.fits(room_id, user.id)
}

pub fn matching_seekers(db: State, user: User, room_id: Str) -> List<(Text, Seeker)> {
  claim if succeeds {
    every found in result {
      db.rooms.row(room_id) is some(mine) and is_match(mine.side(), found.1.side())
    }
  }

  mine = own_room(db, user, room_id).side()
  listed_seekers(db, user).filter(((_, seeker)) => is_match(mine, seeker.side()))
}

pub data RoomSides { unhidden: List<Side>, hidden: List<Side> }

// These two include those who don't fit, with nothing that says who they are. They're only for
// counting, since the board tells nothing else about them.
pub fn room_sides(db: State, user: User) -> RoomSides {
  claim identical(result.unhidden, rooms_not_hidden(db, user.id).map(((_, room)) => room.side()))
  claim identical(result.hidden, rooms_hidden(db, user.id).map(((_, room)) => room.side()))

  listed = listed_rooms(db, user)
  RoomSides {
    unhidden: listed
      .filter(((id, _)) => not has_hidden(db, user, id))
      .map(((_, room)) => room.side()),
    hidden: listed.filter(((id, _)) => has_hidden(db, user, id)).map(((_, room)) => room.side()),
  }
}

pub fn seeker_sides(db: State, user: User) -> List<Side> {
  listed_seekers(db, user).map(((_, seeker)) => seeker.side())
}

// A room that fits the user, if it's on the board or they're waiting to hear about it. Once they've
// been accepted, they can open it whether it fits or not.
pub fn room_to_open(db: State, user: User, room_id: Str) -> Room? {
  spec status = db.requests.row((room_id, user.id))?.status
  claim result is none or result == db.rooms.row(room_id)
  claim if db.rooms.row(room_id) is some(saved) {
    is_in_reach = status == :waiting or (saved.is_listed and saved.host_id != user.id)
    (result is not none)
      == (db.disabled.row(saved.host_id) is none
        and (status == :accepted or (is_in_reach and db.fits(room_id, user.id))))
  }

  room = try db.rooms.get(room_id)
  if not is_available(db, room.host_id) { return none }
  may_open = match sent_request(db, user, room_id)?.status {
    some(:accepted) => true
    some(:waiting) => db.fits(room_id, user.id)
    else => is_offered_to(db, user, room) and db.fits(room_id, user.id)
  }

  if may_open { room } else { none }
}

fn may_see_photos(db: State, user: User, room_id: Str) -> Bool {
  db.is_host(user.id, room_id) or room_to_open(db, user, room_id) is not none
}

pub fn photo_ids(db: State, user: User, room_id: Str) -> List<Text> {
  if not may_see_photos(db, user, room_id) { return [] }
  db.photos.all().under(room_id).map(row => row.key().1)
}

pub fn photo(db: State, user: User, room_id: Str, id: Str) -> SavedFile? {
  claim if result is not none {
    db.is_host(user.id, room_id) or room_to_open(db, user, room_id) is not none
  }

  if may_see_photos(db, user, room_id) { db.photos.get((room_id, id)) } else { none }
}

pub type Obstacle = off_the_board | own_room | no_profile | ruled_out | already_asked | declined

// What keeps the user from asking about this room, if anything does.
pub fn obstacle_to_asking(db: State, user: User, room_id: Str) -> Obstacle? {
  room = db.rooms.get(room_id) else return :off_the_board
  if room.host_id == user.id { return :own_room }
  if not is_offered_to(db, user, room) { return :off_the_board }
  if not db.seekers.has(user.id) { return :no_profile }
  if not db.fits(room_id, user.id) { return :ruled_out }
  match db.requests.get((room_id, user.id))?.status {
    none | some(:withdrawn) => none
    some(:waiting) | some(:accepted) => :already_asked
    some(:declined) => :declined
  }
}

// ## Hidden rooms
// Nobody is sent anything that depends on which rooms someone else has hidden.

pub fn has_hidden(db: State, user: User, room_id: Str) -> Bool {
  db.hidden_rooms.has((room_id, user.id))
}

pub fn hidden_pairings(db: State, user: User) -> List<Pairing> {
  claim every pairing: Pairing {
    result.has(pairing) == (pairing.1 == user.id and db.hidden_rooms.row(pairing) is not none)
  }

  db.hidden_rooms.all_with_key(it => it.seeker, user.id).keys()
}

// This decides only whether a seeker is mailed, which the host can't see.
pub fn is_hidden_by(db: State, room_id: Str, seeker_id: Str) -> Bool {
  db.hidden_rooms.has((room_id, seeker_id))
}

// ## Requests
// A request is between its seeker and its room's host, and nobody else can tell that it exists.

pub fn sent_request(db: State, user: User, room_id: Str) -> Request? {
  db.requests.get((room_id, user.id))
}

pub fn sent_requests(db: State, user: User) -> List<Pairing> {
  db.requests.all_with_key(it => it.seeker, user.id).keys()
}

pub fn received_request(db: State, user: User, room_id: Str, seeker_id: Str) -> Request? {
  if db.is_host(user.id, room_id) { db.requests.get((room_id, seeker_id)) } else { none }
}

pub fn received_requests(db: State, user: User) -> List<Pairing> {
  own_rooms(db, user).flat_map(((room_id, _)) => db.requests.all().under(room_id).keys())
}

fn is_accepted(db: State, room_id: Str, seeker_id: Str) -> Bool {
  db.requests.get((room_id, seeker_id))?.status == :accepted
}

// The accepted requests for one of the user's rooms, including those of disabled seekers.
pub fn acceptances(db: State, user: User, room_id: Str) -> List<Pairing> {
  claim every pairing: Pairing {
    result.has(pairing)
      == (db.is_host(user.id, room_id)
        and pairing.0 == room_id
        and db.requests.row(pairing)?.status == :accepted)
  }

  if not db.is_host(user.id, room_id) { return [] }
  db.requests.all().under(room_id).keys().filter(pairing => is_accepted(db, room_id, pairing.1))
}

// Whether an accepted seeker may be named to the host, and so be chosen to see a new address.
pub fn may_be_named(db: State, seeker_id: Str) -> Bool { is_available(db, seeker_id) }

pub fn is_invited(db: State, user: User, room_id: Str, seeker_id: Str) -> Bool {
  is_part_of(db, user, room_id, seeker_id) and db.invitations.has((room_id, seeker_id))
}

fn is_part_of(db: State, user: User, room_id: Str, seeker_id: Str) -> Bool {
  seeker_id == user.id or db.is_host(user.id, room_id)
}

// What a request's cards are drawn from. `seeker_side` is only for telling whether the two still
// fit.
pub data Parties {
  room: Room,
  seeker_side: Side,
  seeker_profile: Seeker?,
  is_host_available: Bool,
  is_seeker_available: Bool,
}

// The two sides of a request that the user has sent or received. If either has been disabled, only
// an acceptance is shown, so that the other can still end it. It has the seeker's profile only
// while they're available, and either stand accepted or are waiting and fit.
pub fn parties(db: State, user: User, pairing: Pairing) -> Parties? {
  spec saved_status = db.requests.row(pairing)?.status
  claim if result is not none {
    db.rooms.row(pairing.0) is some(room)
      and (user.id == room.host_id or user.id == pairing.1)
      and (saved_status == :accepted
        or (db.disabled.row(room.host_id) is none and db.disabled.row(pairing.1) is none))
  }

  claim if result is some(found) and found.seeker_profile is not none {
    db.disabled.row(pairing.1) is none
      and (saved_status == :accepted
        or (saved_status == :waiting and db.fits(pairing.0, pairing.1)))
  }

  (room_id, seeker_id) = pairing
  if not is_part_of(db, user, room_id, seeker_id) { return none }
  status = (try db.requests.get(pairing)).status
  (room, seeker) = (try db.rooms.get(room_id), try db.seekers.get(seeker_id))
  is_host_available = is_available(db, room.host_id)
  is_seeker_available = is_available(db, seeker_id)
  if status is not :accepted and not (is_host_available and is_seeker_available) { return none }

  seeker_side = seeker.side()
  is_alive = status is :accepted or (status is :waiting and is_match(room.side(), seeker_side))
  seeker_profile = if is_seeker_available and is_alive { seeker } else { none }
  Parties { room, seeker_side, seeker_profile, is_host_available, is_seeker_available }
}

// ## Addresses and phone numbers
// main.stet claims that nothing else can look inside these rows.

// Whether a request shows one side's details to the other. `owner_id` is whose they are.
fn reveals(db: State, room_id: Str, seeker_id: Str, owner_id: Str) -> Bool {
  is_accepted(db, room_id, seeker_id) and is_available(db, owner_id)
}

pub fn own_phone(db: State, user: User) -> Phone? {
  claim if result is not none { db.seeker_phones.row(user.id)?.owner == user.id }

  stored = try db.seeker_phones.get(user.id)
  stored.read(private_rows.read_as(user.id))
}

pub fn seeker_phone(db: State, user: User, room_id: Str, seeker_id: Str) -> Phone? {
  claim if result is not none {
    db.rooms.row(room_id)?.host_id == user.id
      and db.requests.row((room_id, seeker_id))?.status == :accepted
      and db.disabled.row(seeker_id) is none
  }

  if not db.is_host(user.id, room_id) { return none }
  if not reveals(db, room_id, seeker_id, seeker_id) { return none }
  stored = try db.seeker_phones.get(seeker_id)
  stored.read(private_rows.read_as(seeker_id))
}

pub fn room_contact(db: State, user: User, room_id: Str) -> Contact? {
  claim if result is not none {
    db.rooms.row(room_id) is some(room)
      and (room.host_id == user.id
        or (db.requests.row((room_id, user.id))?.status == :accepted
          and db.disabled.row(room.host_id) is none))
  }

  host_id = (try db.rooms.get(room_id)).host_id
  if host_id != user.id and not reveals(db, room_id, user.id, host_id) { return none }
  stored = try db.contacts.get(room_id)
  stored.read(private_rows.read_as(stored.owner))
}

pub data OwnDetails { phone: Phone?, contacts: List<Contact> }

// All the addresses and numbers that the user has saved.
pub fn own_details(db: State, user: User) -> OwnDetails {
  contacts = own_rooms(db, user).map(((id, _)) => room_contact(db, user, id))
  OwnDetails { phone: own_phone(db, user), contacts: contacts.filter_map(found => found) }
}
