// A server that refused every request would keep all of `State.rules`. So this proves that a fair
// one can be made, answered and withdrawn. Nothing calls this code.
import calls { Seen }
import server/backend { Tx, User }
import server/private_rows { Private }
import ../share/fields { Description, Phone }
import ./access
import ./inbox
import ./requests
import ./rows { Contact, Status }
import ./slips
import ./state { State }

pub fn seeker_can_ask(
  edit db: State,
  edit tx: Tx,
  seeker: User,
  room_id: Text,
  message: Description,
) {
  proved require db.rooms.row(room_id) is some(room)
    and room.is_listed
    and room.host_id != seeker.id
    and db.disabled.row(room.host_id) is none
  proved require db.fits(room_id, seeker.id)
  proved require db.requests.row((room_id, seeker.id))?.status is none | some(:withdrawn)
  claim succeeds

  slips.check_no_details(message, access.own_details(db, seeker)) catch _ { return }
  requests.ask(seeker, edit db, edit tx, room_id, message)
}

// The status of a request, unless either side is missing or disabled.
spec fn status_of(db: State, room_id: Str, seeker_id: Str) -> Status? {
  room = try db.rooms.row(room_id)
  if db.seekers.row(seeker_id) is none { return none }
  if db.disabled.row(room.host_id) is not none or db.disabled.row(seeker_id) is not none {
    return none
  }

  db.requests.row((room_id, seeker_id))?.status
}

pub fn host_can_accept(
  edit db: State,
  edit tx: Tx,
  host: User,
  room_id: Text,
  seeker_id: Text,
) -> Bool {
  proved require db.is_host(host.id, room_id) and db.fits(room_id, seeker_id)
  proved require status_of(db, room_id, seeker_id) == :waiting
  claim succeeds and result

  shown = inbox.find_received(db, host, room_id, seeker_id) else return false
  requests.accept(host, edit db, edit tx, Seen.of(shown))
  true
}

// Each side of an acceptance is shown just what the other saved.
pub fn acceptance_reveals(
  db: State,
  host: User,
  seeker: User,
  room_id: Text,
  contact: Contact,
  phone: Phone,
) -> Bool {
  proved require db.is_host(host.id, room_id) and status_of(db, room_id, seeker.id) == :accepted
  proved require db.contacts.row(room_id) == Private(host.id, contact)
  proved require db.seeker_phones.row(seeker.id) == Private(seeker.id, phone)
  claim succeeds and result

  sent = inbox.find_sent(db, seeker, room_id) else return false
  received = inbox.find_received(db, host, room_id, seeker.id) else return false
  sent.address == contact.address and sent.phone == contact.phone and received.phone == phone
}

pub fn host_can_decline(
  edit db: State,
  edit tx: Tx,
  host: User,
  room_id: Text,
  seeker_id: Text,
) -> Bool {
  proved require db.is_host(host.id, room_id)
  proved require status_of(db, room_id, seeker_id) is some(:waiting) | some(:accepted)
  claim succeeds and result

  shown = inbox.find_received(db, host, room_id, seeker_id) else return false
  requests.decline(host, edit db, edit tx, Seen.of(shown))
  true
}

// ## Taking back an address or a number
// The screen was drawn from `earlier`, and anything but the request itself may have changed since.
// Otherwise the other side could keep what was revealed, by making one edit after another.

pub fn host_can_end_acceptance(
  earlier: State,
  edit db: State,
  edit tx: Tx,
  host: User,
  room_id: Text,
  seeker_id: Text,
) -> Bool {
  proved require earlier.is_host(host.id, room_id) and db.is_host(host.id, room_id)
  proved require status_of(earlier, room_id, seeker_id) == :accepted
  proved require status_of(db, room_id, seeker_id) == :accepted
  proved require db.requests.row((room_id, seeker_id)) == earlier.requests.row((room_id, seeker_id))
  claim succeeds and result

  shown = inbox.find_received(earlier, host, room_id, seeker_id) else return false
  requests.decline(host, edit db, edit tx, Seen.of(shown))
  true
}

pub fn seeker_can_withdraw(earlier: State, edit db: State, seeker: User, room_id: Text) -> Bool {
  proved require status_of(earlier, room_id, seeker.id) is some(:waiting) | some(:accepted)
  proved require status_of(db, room_id, seeker.id) is some(:waiting) | some(:accepted)
  proved require db.requests.row((room_id, seeker.id)) == earlier.requests.row((room_id, seeker.id))
  claim succeeds and result

  shown = inbox.find_sent(earlier, seeker, room_id) else return false
  requests.withdraw(seeker, edit db, Seen.of(shown))
  true
}
