// Who may see what. Queries and mutations get their rows from these functions, and don't test the
// user themselves.
import calls
import server/backend { User }
import server/private_rows
import ../share/fields { Phone }
import ./matching { Tally, is_match }
import ./rows { Contact, Room, Seeker }
import ./state { State }

// ## A member's own rows

pub fn own_seeker(db: State, user: User) -> Seeker? { db.seekers.get(user.id) }

pub fn own_rooms(db: State, user: User) -> List<(Text, Room)> {
  db.rooms.all_with_key(it => it.host, user.id).to_list()
}

pub fn own_room(db: State, user: User, room_id: Str) -> Room {
  if db.rooms.get(room_id) is some(room) and room.host_id == user.id { return room }
  fail calls.not_found("That room has been deleted, or isn't yours.")
}

// ## The board

// These two include those who don't fit, so they stay in this file.
fn listed_rooms(db: State, user: User) -> List<(Text, Room)> {
  db.rooms.all().to_list().filter(((_, room)) => room.is_listed and room.host_id != user.id)
}

fn listed_seekers(db: State, user: User) -> List<(Text, Seeker)> {
  db.seekers.all().to_list().filter(((id, seeker)) => seeker.is_listed and id != user.id)
}

pub fn matching_rooms(db: State, user: User) -> List<(Text, Room)> {
  claim every found in result {
    db.seekers.row(user.id) is some(me) and is_match(me.lifestyle, found.1.lifestyle)
  }

  seeker = own_seeker(db, user) else return []
  listed_rooms(db, user).filter(((_, room)) => is_match(seeker.lifestyle, room.lifestyle))
}

pub fn matching_seekers(db: State, user: User, room_id: Str) -> List<(Text, Seeker)> {
  claim if succeeds {
    every found in result {
      db.rooms.row(room_id) is some(mine) and is_match(mine.lifestyle, found.1.lifestyle)
    }
  }

  room = own_room(db, user, room_id)
  listed_seekers(db, user).filter(((_, seeker)) => is_match(room.lifestyle, seeker.lifestyle))
}

// Counts are all that anyone learns about those who don't fit.
pub fn tally_of_rooms(db: State, user: User) -> Tally? {
  seeker = try own_seeker(db, user)
  matching.tally(seeker.lifestyle, listed_rooms(db, user).map(((_, room)) => room.lifestyle))
}

pub fn tally_of_seekers(db: State, user: User, room_id: Str) -> Tally {
  room = own_room(db, user, room_id)
  matching.tally(room.lifestyle, listed_seekers(db, user).map(((_, seeker)) => seeker.lifestyle))
}

// ## Addresses and phone numbers

pub fn seeker_phone(db: State, user: User, seeker_id: Str) -> Phone? {
  claim if result is not none { seeker_id == user.id }

  if seeker_id != user.id { return none }
  stored = try db.seeker_phones.get(seeker_id)
  stored.read(private_rows.read_as(seeker_id))
}

pub fn room_contact(db: State, user: User, room_id: Str) -> Contact? {
  claim if result is not none { db.rooms.row(room_id)?.host_id == user.id }

  if not db.is_host(user.id, room_id) { return none }
  stored = try db.contacts.get(room_id)
  stored.read(private_rows.read_as(stored.owner))
}
