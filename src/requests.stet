// Asking about a room, and answering.
import calls { Seen }
import server/backend { Tx, User }
import ../share/fields { Description }
import ./access
import ./inbox { Received, Sent }
import ./news
import ./rows { Request, Status }
import ./slips
import ./state { State }

const gone = "That request is no longer there."

export mutation ask(user: User, edit db: State, edit tx: Tx, room_id: Text, message: Description) {
  if access.refusal_to_ask(db, user, room_id) is some(reason) { fail calls.invalid(reason) }
  if access.own_phone(db, user) is some(phone) { slips.check_no_phone(message, phone) }

  // Someone who withdraws and asks again within a day doesn't cause a second mail.
  is_repeat =
    access.sent_request(db, user, room_id) is some(earlier) and tx.now - earlier.asked_at < 24h
  if not is_repeat and access.room_to_open(db, user, room_id) is some(room) {
    news.tell(edit tx, room.host_id, :asked)
  }

  db.requests.put((room_id, user.id), Request { message, status: :waiting, asked_at: tx.now })
}

export mutation withdraw(user: User, edit db: State, seen: Seen<Sent>) {
  room_id = seen.value.room_id
  current = inbox.find_sent(db, user, room_id) else fail calls.not_found(gone)
  if current.standing is :declined {
    fail calls.invalid("{current.host_name} has already declined.")
  }

  seen.check_unchanged(current)
  set_status(edit db, room_id, user.id, :withdrawn)
}

export mutation accept(user: User, edit db: State, edit tx: Tx, seen: Seen<Received>) {
  Received { room_id, seeker_id, .. } = seen.value
  current = inbox.find_received(db, user, room_id, seeker_id) else fail calls.not_found(gone)
  match current.standing {
    :waiting => seen.check_unchanged(current)
    :ruled_out(_) =>
      fail calls.invalid("You can't accept this, since your answers or theirs now rule it out.")
    :withdrawn => fail withdrawn_by(current.seeker_name)
    :accepted | :declined => fail calls.invalid("You've already answered this request.")
  }

  set_status(edit db, room_id, seeker_id, :accepted)
  news.tell(edit tx, seeker_id, :accepted)
}

// This also ends an acceptance.
export mutation decline(user: User, edit db: State, edit tx: Tx, seen: Seen<Received>) {
  Received { room_id, seeker_id, .. } = seen.value
  current = inbox.find_received(db, user, room_id, seeker_id) else fail calls.not_found(gone)
  match current.standing {
    :waiting | :ruled_out(_) | :accepted => seen.check_unchanged(current)
    :withdrawn => fail withdrawn_by(current.seeker_name)
    :declined => fail calls.invalid("You've already declined this request.")
  }

  set_status(edit db, room_id, seeker_id, :declined)
  news.tell(edit tx, seeker_id, :declined)
}

fn withdrawn_by(name: Str) -> calls.CallError {
  calls.invalid("{name} has withdrawn this request.")
}

fn set_status(edit db: State, room_id: Str, seeker_id: Str, status: Status) {
  _ = db.requests.update((room_id, seeker_id), request => { request.status = status })
}
