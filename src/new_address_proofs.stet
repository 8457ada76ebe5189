// Proves that a host can always save a valid listing, and that a new address is shared only on
// purpose, which is rule 8 in NOTES.md. Nothing calls this code.
import calls { Edit }
import server/backend { Tx, User }
import ./access
import ./every_call { Write, perform }
import ./hosting { Listing }
import ./new_address { AddressChoice }
import ./state { State }

// Only a new address needs a choice, and only an accepted seeker who wasn't named holds that up.
pub fn host_can_save(
  edit db: State,
  edit tx: Tx,
  host: User,
  room_id: Text,
  written: Listing,
  choice: AddressChoice?,
) {
  proved require db.is_host(host.id, room_id)
  proved require access.room_contact(db, host, room_id)?.address == written.address
    or new_address.are_all_named(db, room_id, choice)
  claim succeeds

  written.check(access.own_details(db, host)) catch _ { return }
  change = Edit.of(hosting.listing(host, db, room_id), written)
  prove change.over(hosting.listing(host, db, room_id)) succeeds
  prove identical(change.over(hosting.listing(host, db, room_id)), written)
  prove written.check(access.own_details(db, host)) succeeds
  _ = hosting.update(host, edit db, edit tx, room_id, change, choice)
}

// If anyone's write changes the address that an accepted seeker is given, it was the host's choice
// to show it to them. This returns whether the write was saved.
pub fn new_address_only_by_name(
  edit db: State,
  edit tx: Tx,
  writer: User,
  write: Write,
  seeker: User,
  room_id: Text,
) -> Bool {
  proved require db.rooms.row(room_id) is some(room) and room.host_id != seeker.id
  proved require db.requests.row((room_id, seeker.id))?.status == :accepted
  spec known = access.room_contact(old db, seeker, room_id)?.address
  claim if result
      and access.room_contact(db, seeker, room_id) is some(given)
      and given.address != known {
    (old db).is_host(writer.id, room_id)
      and write is :update_room(id, _, some(choice))
      and id == room_id
      and choice.shows_address
      and choice.named_ids.has(seeker.id)
  }

  if perform(writer, edit db, edit tx, write).is_refusal() { return false }
  prove (write is :update_room(id, _, _) and id == room_id and (old db).is_host(writer.id, room_id))
      or db.contacts.row(room_id) is none
      or identical(db.contacts.row(room_id), (old db).contacts.row(room_id)) by {
    cases write
  }

  prove not db.is_host(seeker.id, room_id) by { cases write }
  true
}
