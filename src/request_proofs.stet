// A server that refused every request would keep all of `State.rules`. So this proves that a fair
// one can be made and accepted, that a host can always say no, and that either side can take back
// what an acceptance revealed. The last two are rules 9 and 14 in NOTES.md. Nothing calls this
// code.
import calls { Seen }
import server/backend { Tx, User }
import server/private_rows { Private }
import ../share/fields { Description, Phone }
import ./access
import ./every_call { Write, perform }
import ./inbox { Received }
import ./requests
import ./rows { Contact, Status }
import ./slips
import ./state { State }

// The status of a request, if it has both its room and its seeker.
spec fn status_of(db: State, room_id: Str, seeker_id: Str) -> Status? {
  if db.rooms.row(room_id) is none or db.seekers.row(seeker_id) is none { return none }
  db.requests.row((room_id, seeker_id))?.status
}

spec fn neither_is_disabled(db: State, room_id: Str, seeker_id: Str) -> Bool {
  db.rooms.row(room_id) is some(room)
    and db.disabled.row(room.host_id) is none
    and db.disabled.row(seeker_id) is none
}

// ## Asking and accepting

pub fn seeker_can_ask(
  edit db: State,
  edit tx: Tx,
  seeker: User,
  room_id: Text,
  message: Description,
) {
  proved require db.rooms.row(room_id) is some(room)
    and room.is_listed
    and room.host_id != seeker.id
    and db.disabled.row(room.host_id) is none
  proved require db.fits(room_id, seeker.id)
  proved require db.requests.row((room_id, seeker.id))?.status is none | some(:withdrawn)
  claim succeeds

  slips.check_no_details(message, access.own_details(db, seeker)) catch _ { return }
  requests.ask(seeker, edit db, edit tx, room_id, message)
}

pub fn host_can_accept(
  edit db: State,
  edit tx: Tx,
  host: User,
  room_id: Text,
  seeker_id: Text,
) -> Bool {
  proved require db.is_host(host.id, room_id) and db.fits(room_id, seeker_id)
  proved require status_of(db, room_id, seeker_id) == :waiting
  proved require neither_is_disabled(db, room_id, seeker_id)
  claim succeeds and result

  shown = inbox.find_received(db, host, room_id, seeker_id) else return false
  requests.accept(host, edit db, edit tx, Seen.of(shown))
  true
}

// Each side of an acceptance is shown just what the other saved.
pub fn acceptance_reveals(
  db: State,
  host: User,
  seeker: User,
  room_id: Text,
  contact: Contact,
  phone: Phone,
) -> Bool {
  proved require db.is_host(host.id, room_id) and status_of(db, room_id, seeker.id) == :accepted
  proved require neither_is_disabled(db, room_id, seeker.id)
  proved require db.contacts.row(room_id) == Private(host.id, contact)
  proved require db.seeker_phones.row(seeker.id) == Private(seeker.id, phone)
  claim succeeds and result

  sent = inbox.find_sent(db, seeker, room_id) else return false
  received = inbox.find_received(db, host, room_id, seeker.id) else return false
  sent.address == contact.address and sent.phone == contact.phone and received.phone == phone
}

// ## A host can always say no

// The host has a card for the request, even if it's ruled out. The one that they press may show
// anything at all, so it doesn't matter what has happened since it was drawn.
pub fn host_can_decline_from_any_card(
  edit db: State,
  edit tx: Tx,
  host: User,
  seeker: User,
  card: Received,
) {
  proved require db.is_host(host.id, card.room_id) and card.seeker_id == seeker.id
  proved require status_of(db, card.room_id, seeker.id) is some(:waiting) | some(:withdrawn)
  proved require neither_is_disabled(db, card.room_id, seeker.id)
  claim inbox.find_received(old db, host, card.room_id, seeker.id) is not none
  claim succeeds and access.obstacle_to_asking(db, seeker, card.room_id) is not none

  requests.decline(host, edit db, edit tx, Seen.of(card))
}

// Whatever a seeker saves, their request is left as it was, or as the proof above requires. This
// returns whether the write was saved.
pub fn seeker_cannot_dodge(
  edit db: State,
  edit tx: Tx,
  seeker: User,
  write: Write,
  host_id: Text,
  room_id: Text,
) -> Bool {
  proved require db.is_host(host_id, room_id) and host_id != seeker.id
  proved require status_of(db, room_id, seeker.id) is not none
  proved require neither_is_disabled(db, room_id, seeker.id)
  claim if result {
    db.is_host(host_id, room_id)
      and status_of(db, room_id, seeker.id) is not none
      and neither_is_disabled(db, room_id, seeker.id)
  }

  claim if result {
    status_of(db, room_id, seeker.id) is some(:waiting) | some(:withdrawn)
      or db.requests.row((room_id, seeker.id)) == (old db).requests.row((room_id, seeker.id))
  }

  if perform(seeker, edit db, edit tx, write).is_refusal() { return false }
  prove db.requests.row((room_id, seeker.id))?.status is some(:waiting) | some(:withdrawn)
      or db.requests.row((room_id, seeker.id)) == (old db).requests.row((room_id, seeker.id)) by {
    cases write
  }

  true
}

// ## Taking back an address or a number
// The screen was drawn from `earlier`, and anything but the request itself may have changed since.
// Otherwise the other side could keep what was revealed, by making one edit after another. An
// acceptance can be ended whoever is disabled.

pub fn host_can_end_acceptance(
  earlier: State,
  edit db: State,
  edit tx: Tx,
  host: User,
  room_id: Text,
  seeker_id: Text,
) -> Bool {
  proved require earlier.is_host(host.id, room_id) and db.is_host(host.id, room_id)
  proved require status_of(earlier, room_id, seeker_id) == :accepted
  proved require status_of(db, room_id, seeker_id) == :accepted
  proved require db.requests.row((room_id, seeker_id)) == earlier.requests.row((room_id, seeker_id))
  claim succeeds and result

  shown = inbox.find_received(earlier, host, room_id, seeker_id) else return false
  requests.decline(host, edit db, edit tx, Seen.of(shown))
  true
}

pub fn seeker_can_withdraw(earlier: State, edit db: State, seeker: User, room_id: Text) -> Bool {
  proved require status_of(earlier, room_id, seeker.id) is some(:waiting) | some(:accepted)
  proved require status_of(db, room_id, seeker.id) == :accepted
    or (status_of(db, room_id, seeker.id) == :waiting
      and neither_is_disabled(earlier, room_id, seeker.id)
      and neither_is_disabled(db, room_id, seeker.id))
  proved require db.requests.row((room_id, seeker.id)) == earlier.requests.row((room_id, seeker.id))
  claim succeeds and result

  shown = inbox.find_sent(earlier, seeker, room_id) else return false
  requests.withdraw(seeker, edit db, Seen.of(shown))
  true
}
