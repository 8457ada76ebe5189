// A server that refused every request would keep all of `State.rules`. So this proves that a fair
// one can be made, answered and withdrawn. It also proves rules 8 and 9 in NOTES.md. Nothing calls
// this code.
import calls { Edit, Seen }
import server/backend { Tx, User }
import server/private_rows { Private }
import ../share/fields { Description, Phone }
import ./access
import ./every_call { Write, perform }
import ./hosting { Listing }
import ./inbox { Received }
import ./new_address { AddressChoice }
import ./requests
import ./rows { Contact, Status }
import ./slips
import ./state { State }

pub fn seeker_can_ask(
  edit db: State,
  edit tx: Tx,
  seeker: User,
  room_id: Text,
  message: Description,
) {
  proved require db.rooms.row(room_id) is some(room)
    and room.is_listed
    and room.host_id != seeker.id
    and db.disabled.row(room.host_id) is none
  proved require db.fits(room_id, seeker.id)
  proved require db.requests.row((room_id, seeker.id))?.status is none | some(:withdrawn)
  claim succeeds

  slips.check_no_details(message, access.own_details(db, seeker)) catch _ { return }
  requests.ask(seeker, edit db, edit tx, room_id, message)
}

// The status of a request, unless either side is missing or disabled.
spec fn status_of(db: State, room_id: Str, seeker_id: Str) -> Status? {
  room = try db.rooms.row(room_id)
  if db.seekers.row(seeker_id) is none { return none }
  if db.disabled.row(room.host_id) is not none or db.disabled.row(seeker_id) is not none {
    return none
  }

  db.requests.row((room_id, seeker_id))?.status
}

pub fn host_can_accept(
  edit db: State,
  edit tx: Tx,
  host: User,
  room_id: Text,
  seeker_id: Text,
) -> Bool {
  proved require db.is_host(host.id, room_id) and db.fits(room_id, seeker_id)
  proved require status_of(db, room_id, seeker_id) == :waiting
  claim succeeds and result

  shown = inbox.find_received(db, host, room_id, seeker_id) else return false
  requests.accept(host, edit db, edit tx, Seen.of(shown))
  true
}

// Each side of an acceptance is shown just what the other saved.
pub fn acceptance_reveals(
  db: State,
  host: User,
  seeker: User,
  room_id: Text,
  contact: Contact,
  phone: Phone,
) -> Bool {
  proved require db.is_host(host.id, room_id) and status_of(db, room_id, seeker.id) == :accepted
  proved require db.contacts.row(room_id) == Private(host.id, contact)
  proved require db.seeker_phones.row(seeker.id) == Private(seeker.id, phone)
  claim succeeds and result

  sent = inbox.find_sent(db, seeker, room_id) else return false
  received = inbox.find_received(db, host, room_id, seeker.id) else return false
  sent.address == contact.address and sent.phone == contact.phone and received.phone == phone
}

// All that's left of a disabled member's requests is an acceptance that says so.
pub fn disabled_seeker_is_withheld(db: State, host: User, room_id: Text, seeker_id: Text) -> Bool {
  proved require db.disabled.row(seeker_id) is not none
  claim result

  shown = inbox.find_received(db, host, room_id, seeker_id) else return true
  shown.standing is :accepted and not shown.is_seeker_available and shown.seeker is none
}

pub fn disabled_host_is_withheld(db: State, seeker: User, room_id: Text) -> Bool {
  proved require db.rooms.row(room_id) is some(room) and db.disabled.row(room.host_id) is not none
  claim result

  shown = inbox.find_sent(db, seeker, room_id) else return true
  shown.standing is :accepted and not shown.is_host_available and not shown.may_open_room
}

pub fn host_can_decline(
  edit db: State,
  edit tx: Tx,
  host: User,
  room_id: Text,
  seeker_id: Text,
) -> Bool {
  proved require db.is_host(host.id, room_id)
  proved require status_of(db, room_id, seeker_id) is some(:waiting) | some(:accepted)
  claim succeeds and result

  shown = inbox.find_received(db, host, room_id, seeker_id) else return false
  requests.decline(host, edit db, edit tx, Seen.of(shown))
  true
}

// ## A host can always say no

// The card may show anything at all, so it doesn't matter what has happened since it was drawn.
pub fn host_can_decline_from_any_card(
  edit db: State,
  edit tx: Tx,
  host: User,
  seeker: User,
  card: Received,
) {
  proved require db.is_host(host.id, card.room_id) and card.seeker_id == seeker.id
  proved require status_of(db, card.room_id, seeker.id) is some(:waiting) | some(:withdrawn)
  claim succeeds and access.obstacle_to_asking(db, seeker, card.room_id) is not none

  requests.decline(host, edit db, edit tx, Seen.of(card))
}

// Whatever a seeker saves, their request is left as it was, or as the proof above requires. This
// returns whether the write was saved.
pub fn seeker_cannot_dodge(
  edit db: State,
  edit tx: Tx,
  seeker: User,
  write: Write,
  host_id: Text,
  room_id: Text,
) -> Bool {
  proved require db.is_host(host_id, room_id) and host_id != seeker.id
  proved require status_of(db, room_id, seeker.id) is not none
  claim if result {
    db.is_host(host_id, room_id) and status_of(db, room_id, seeker.id) is not none
  }

  claim if result {
    status_of(db, room_id, seeker.id) is some(:waiting) | some(:withdrawn)
      or db.requests.row((room_id, seeker.id)) == (old db).requests.row((room_id, seeker.id))
  }

  if perform(seeker, edit db, edit tx, write).is_refusal() { return false }
  prove db.requests.row((room_id, seeker.id))?.status is some(:waiting) | some(:withdrawn)
      or db.requests.row((room_id, seeker.id)) == (old db).requests.row((room_id, seeker.id)) by {
    cases write
  }

  true
}

// ## Taking back an address or a number
// The screen was drawn from `earlier`, and anything but the request itself may have changed since.
// Otherwise the other side could keep what was revealed, by making one edit after another.

// This says nothing of who is disabled, since that mustn't matter either.
spec fn stands_accepted(db: State, room_id: Str, seeker_id: Str) -> Bool {
  db.rooms.row(room_id) is not none
    and db.seekers.row(seeker_id) is not none
    and db.requests.row((room_id, seeker_id))?.status == :accepted
}

pub fn host_can_end_acceptance(
  earlier: State,
  edit db: State,
  edit tx: Tx,
  host: User,
  room_id: Text,
  seeker_id: Text,
) -> Bool {
  proved require earlier.is_host(host.id, room_id) and db.is_host(host.id, room_id)
  proved require stands_accepted(earlier, room_id, seeker_id)
  proved require stands_accepted(db, room_id, seeker_id)
  proved require db.requests.row((room_id, seeker_id)) == earlier.requests.row((room_id, seeker_id))
  claim succeeds and result

  shown = inbox.find_received(earlier, host, room_id, seeker_id) else return false
  requests.decline(host, edit db, edit tx, Seen.of(shown))
  true
}

pub fn seeker_can_withdraw(earlier: State, edit db: State, seeker: User, room_id: Text) -> Bool {
  proved require stands_accepted(earlier, room_id, seeker.id)
    or status_of(earlier, room_id, seeker.id) == :waiting
  proved require stands_accepted(db, room_id, seeker.id)
    or status_of(db, room_id, seeker.id) == :waiting
  proved require db.requests.row((room_id, seeker.id)) == earlier.requests.row((room_id, seeker.id))
  claim succeeds and result

  shown = inbox.find_sent(earlier, seeker, room_id) else return false
  requests.withdraw(seeker, edit db, Seen.of(shown))
  true
}

// ## A new address is shared only on purpose

// Only a new address needs a choice, and only an accepted seeker who wasn't named holds that up.
pub fn host_can_save(
  edit db: State,
  edit tx: Tx,
  host: User,
  room_id: Text,
  written: Listing,
  choice: AddressChoice?,
) {
  proved require db.is_host(host.id, room_id)
  proved require access.room_contact(db, host, room_id)?.address == written.address
    or new_address.are_all_named(db, room_id, choice)
  claim succeeds

  written.check(access.own_details(db, host)) catch _ { return }
  change = Edit.of(hosting.listing(host, db, room_id), written)
  prove change.over(hosting.listing(host, db, room_id)) succeeds
  prove identical(change.over(hosting.listing(host, db, room_id)), written)
  prove written.check(access.own_details(db, host)) succeeds
  _ = hosting.update(host, edit db, edit tx, room_id, change, choice)
}

// If anyone's write changes the address that an accepted seeker is given, it was the host's choice
// to show it to them. This returns whether the write was saved.
pub fn new_address_only_by_name(
  edit db: State,
  edit tx: Tx,
  writer: User,
  write: Write,
  seeker: User,
  room_id: Text,
) -> Bool {
  proved require db.rooms.row(room_id) is some(room) and room.host_id != seeker.id
  proved require db.requests.row((room_id, seeker.id))?.status == :accepted
  spec known = access.room_contact(old db, seeker, room_id)?.address
  claim if result
      and access.room_contact(db, seeker, room_id) is some(given)
      and given.address != known {
    (old db).is_host(writer.id, room_id)
      and write is :update_room(id, _, some(choice))
      and id == room_id
      and choice.shows_address
      and choice.named_ids.has(seeker.id)
  }

  if perform(writer, edit db, edit tx, write).is_refusal() { return false }
  prove (write is :update_room(id, _, _) and id == room_id and (old db).is_host(writer.id, room_id))
      or db.contacts.row(room_id) is none
      or identical(db.contacts.row(room_id), (old db).contacts.row(room_id)) by {
    cases write
  }

  prove not db.is_host(seeker.id, room_id) by { cases write }
  true
}
