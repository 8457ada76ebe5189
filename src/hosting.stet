// A host's own rooms.
import calls { Edit, Seen }
import server/backend { Tx, User }
import server/private_rows { Private }
import ../share/fields { Address, Phone }
import ../share/questions { Answer, Lifestyle }
import ./access
import ./limits { Adjustment, adjusted, check_need_by }
import ./matching
import ./new_address { AddressChoice }
import ./news
import ./rows { Contact, Limits, Room, RoomDetails }
import ./slips
import ./state { State }

// This keeps one account from flooding the board.
const max_rooms = 10

// All that a host writes about a room.
pub data Listing {
  details: RoomDetails,
  lifestyle: Lifestyle,
  address: Address,
  phone: Phone,
  limits: Limits = Limits {},
}

pub fn Listing.check(self, saved: access.OwnDetails) {
  check_need_by(@limits, @details.available_from, is_host: true)
  for shown in [@details.title[..], @details.neighborhood[..], @details.description[..]] {
    slips.check_no_address(shown, @address)
    slips.check_no_phone(shown, @phone)
    slips.check_no_details(shown, saved)
  }
}

pub data OwnRoom {
  key id: Text,
  details: RoomDetails,
  lifestyle: Lifestyle,
  is_listed: Bool,
  photo_ids: List<Text>,
}

pub fn OwnRoom.new(db: State, user: User, id: Str, room: Room) -> OwnRoom {
  OwnRoom {
    id,
    details: room.details,
    lifestyle: room.lifestyle,
    is_listed: room.is_listed,
    photo_ids: access.photo_ids(db, user, id),
  }
}

export query mine(user: User, db: State) -> List<OwnRoom> {
  access.own_rooms(db, user).map(((id, room)) => OwnRoom(db, user, id, room))
}

export query listing(user: User, db: State, id: Text) -> Listing {
  Room { details, lifestyle, limits, .. } = access.own_room(db, user, id)
  contact = access.room_contact(db, user, id) else panic("a room is saved with its contact")
  Listing { details, lifestyle, address: contact.address, phone: contact.phone, limits }
}

// Whether a change saved this listing and nothing else, with the address and the number only in
// their private row.
spec fn saved_just(before: State, after: State, host_id: Str, id: Str, written: Listing) -> Bool {
  Listing { details, lifestyle, address, phone, limits } = written
  State { rooms, contacts, .. } = after
  is_listed = before.rooms.row(id)?.is_listed else true
  identical(after, State { ..before, rooms, contacts })
    and rooms.differs_only_at(before.rooms, id)
    and contacts.differs_only_at(before.contacts, id)
    and rooms.row(id) == Room { host_id, details, lifestyle, is_listed, limits }
    and contacts.row(id) == Private(host_id, Contact { address, phone })
}

export mutation add(user: User, edit db: State, edit tx: Tx, written: Listing) -> Text {
  claim if succeeds { saved_just(old db, db, user.id, result, written) }

  if access.own_rooms(db, user).size >= max_rooms {
    fail calls.invalid("You can have up to {max_rooms} rooms. Delete one to add another.")
  }

  written.check(access.own_details(db, user))
  Listing { details, lifestyle, address, phone, limits } = written
  id = tx.new_id()
  db.rooms.insert(id, Room { host_id: user.id, details, lifestyle, limits })
  db.contacts.put(id, Private(user.id, Contact { address, phone }))
  id
}

// The page first sends no `choice`, and asks the host for one if that's refused.
export mutation update(
  user: User,
  edit db: State,
  edit tx: Tx,
  id: Text,
  change: Edit<Listing>,
  choice: AddressChoice? = none,
) -> Listing {
  claim if succeeds {
    saved_just(State { ..old db, requests: db.requests }, db, user.id, id, result)
  }

  claim if succeeds { result == change.over(listing(user, old db, id)) }
  claim if succeeds and result.limits.need_by is some(day) { result.details.available_from <= day }
  claim if succeeds { access.room_contact(db, user, id)?.address == result.address }
  claim if succeeds and result.address == listing(user, old db, id).address {
    identical(db.requests, (old db).requests) and news.tell never called
  }

  claim if succeeds and result.address != listing(user, old db, id).address {
    new_address.are_all_named(old db, id, choice) and new_address.ended_just(old db, db, id, choice)
  }

  claim before news.tell(_, to, told, _) {
    new_address.should_end(old db, id, choice, (id, to)) and told is :declined
  }

  room = access.own_room(db, user, id)
  saved = listing(user, db, id)
  written = change.over(saved)
  written.check(access.own_details(db, user))
  Listing { details, lifestyle, address, phone, limits } = written
  if address != saved.address {
    new_address.settle_acceptances(user, edit db, edit tx, id, choice)
  }

  db.rooms.put(id, Room { ..room, details, lifestyle, limits })
  db.contacts.put(id, Private(user.id, Contact { address, phone }))
  written
}

export mutation set_dealbreaker(
  user: User,
  edit db: State,
  id: Text,
  answer: Answer,
  is_marked: Bool,
) {
  room = access.own_room(db, user, id)
  lifestyle = matching.with_dealbreaker(room.lifestyle, answer, is_marked)
  db.rooms.put(id, Room { ..room, lifestyle })
}

export mutation adjust(user: User, edit db: State, id: Text, change: Adjustment) {
  claim identical(db, State { ..old db, rooms: db.rooms })
  claim db.rooms.differs_only_at((old db).rooms, id)
  claim if (old db).rooms.row(id) is some(was) and was.host_id == user.id {
    succeeds == (adjusted(was.side(), change) succeeds)
  }

  claim if succeeds and (old db).rooms.row(id) is some(was) {
    wanted = adjusted(was.side(), change)
    details = RoomDetails { ..was.details, rent: wanted.amount }
    db.rooms.row(id) == Room { ..was, details, limits: wanted.limits }
  }

  var room = access.own_room(db, user, id)
  changed = adjusted(room.side(), change)
  room.details.rent = changed.amount
  room.limits = changed.limits
  db.rooms.put(id, room)
}

export mutation set_listed(user: User, edit db: State, id: Text, is_listed: Bool) {
  room = access.own_room(db, user, id)
  db.rooms.put(id, Room { ..room, is_listed })
}

export mutation delete(user: User, edit db: State, seen: Seen<OwnRoom>) {
  id = seen.value.id
  seen.check_unchanged(OwnRoom(db, user, id, access.own_room(db, user, id)))
  db.rooms.remove(id)
  db.contacts.remove(id)
  _ = db.photos.remove_range(:under(id))
  _ = db.invitations.remove_range(:under(id))
  _ = db.requests.remove_range(:under(id))
  _ = db.hidden_rooms.remove_range(:under(id))
}
