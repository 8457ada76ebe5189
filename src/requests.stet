// Asking about a room, and answering.
import calls { Seen }
import server/backend { Tx, User }
import ../share/fields { Description }
import ./access
import ./access { Obstacle }
import ./inbox { Received, Sent }
import ./news
import ./rows { Pairing, Request, Status }
import ./slips
import ./state { State }

const gone = "That request is no longer there."

pub table refusal_for(obstacle: Obstacle) -> Str {
  :off_the_board => "This room is no longer on the board."
  :own_room      => "This is your own room."
  :no_profile    => "Describe yourself before you ask about a room."
  :ruled_out     => "Your dealbreakers or the host's now rule this room out."
  :already_asked => "You've already asked about this room."
  :declined      => "The host has declined, so you can't ask about this room again."
}

// Whether a change saved this request and nothing else, so that no address or number was copied.
spec fn saved_just(before: State, after: State, pairing: Pairing, request: Request) -> Bool {
  identical(after, State { ..before, requests: after.requests })
    and after.requests.differs_only_at(before.requests, pairing)
    and after.requests.row(pairing) == request
}

spec fn set_just(before: State, after: State, pairing: Pairing, status: Status) -> Bool {
  before.requests.row(pairing) is some(request)
    and saved_just(before, after, pairing, Request { ..request, status })
}

export mutation ask(user: User, edit db: State, edit tx: Tx, room_id: Text, message: Description) {
  spec request = Request { message, status: :waiting, asked_at: old tx.now }
  claim if succeeds { saved_just(old db, db, (room_id, user.id), request) }
  claim if slips.check_no_details(message, access.own_details(old db, user)) succeeds {
    succeeds == (access.obstacle_to_asking(old db, user, room_id) is none)
  }

  claim before news.tell(_, to, told, _) {
    (old db).rooms.row(room_id)?.host_id == to and told is :asked
  }

  if access.obstacle_to_asking(db, user, room_id) is some(obstacle) {
    fail calls.invalid(refusal_for(obstacle))
  }

  slips.check_no_details(message, access.own_details(db, user))

  // Someone who withdraws and asks again within a day doesn't cause a second mail.
  is_repeat =
    access.sent_request(db, user, room_id) is some(earlier) and tx.now - earlier.asked_at < 24h
  room = access.room_to_open(db, user, room_id) else never
  if not is_repeat { news.tell(edit tx, room.host_id, :asked, room_id) }

  db.requests.put((room_id, user.id), Request { message, status: :waiting, asked_at: tx.now })
}

// Only a move of the request itself stops this, so a host can't hold it up by editing their room.
export mutation withdraw(user: User, edit db: State, seen: Seen<Sent>) {
  claim if succeeds {
    set_just(old db, db, (seen.value.room_id, user.id), :withdrawn)
  }

  room_id = seen.value.room_id
  current = inbox.find_sent(db, user, room_id) else fail calls.not_found(gone)
  if current.standing is :declined {
    fail calls.invalid("{current.host_name} has already declined.")
  }

  has_moved = current.asked_at != seen.value.asked_at
    or current.standing.status() != seen.value.standing.status()
  if has_moved { seen.check_unchanged(current) }
  set_status(edit db, room_id, user.id, :withdrawn)
}

export mutation accept(user: User, edit db: State, edit tx: Tx, seen: Seen<Received>) {
  claim if succeeds {
    set_just(old db, db, (seen.value.room_id, seen.value.seeker_id), :accepted)
  }

  claim before news.tell(_, to, told, about) {
    to == seen.value.seeker_id and told is :accepted and about == seen.value.room_id
  }

  claim if succeeds { news.tell.calls.size == 1 }

  Received { room_id, seeker_id, .. } = seen.value
  current = inbox.find_received(db, user, room_id, seeker_id) else fail calls.not_found(gone)
  match current.standing {
    :waiting => seen.check_unchanged(current)
    :ruled_out(_) => fail calls.invalid(
      "You can't accept this, since your dealbreakers or theirs now rule it out."
    )
    :withdrawn => fail calls.invalid("{current.seeker_name} has withdrawn this request.")
    :accepted | :declined => fail calls.invalid("You've already answered this request.")
  }

  set_status(edit db, room_id, seeker_id, :accepted)
  news.tell(edit tx, seeker_id, :accepted, room_id)
}

// Only the host's own answers can stop this, so a seeker can't hold it up by any move or edit.
export mutation decline(user: User, edit db: State, edit tx: Tx, seen: Seen<Received>) {
  spec status = (old db).requests.row((seen.value.room_id, seen.value.seeker_id))?.status
  claim if succeeds {
    set_just(old db, db, (seen.value.room_id, seen.value.seeker_id), :declined)
  }

  claim before news.tell(_, to, told, _) { to == seen.value.seeker_id and told is :declined }
  spec is_disabled = (old db).disabled.row(seen.value.seeker_id) is not none
  claim if succeeds {
    news.tell.calls.size == if status == :withdrawn or is_disabled { 0 } else { 1 }
  }

  // A second decline would be mailed too, and the rules can't see one that leaves the row as it
  // was.
  claim if succeeds { status != :declined }
  claim if succeeds and status == :accepted { seen.value.standing is :accepted }

  Received { room_id, seeker_id, .. } = seen.value
  current = inbox.find_received(db, user, room_id, seeker_id) else fail calls.not_found(gone)
  match current.standing {
    :waiting | :ruled_out(_) | :withdrawn => {}
    :accepted if seen.value.standing is :accepted and seen.value.asked_at == current.asked_at => {}
    :accepted => seen.check_unchanged(current)
    :declined => fail calls.invalid("You've already declined this request.")
  }

  set_status(edit db, room_id, seeker_id, :declined)
  if current.is_seeker_available and current.standing is not :withdrawn {
    news.tell(edit tx, seeker_id, :declined, room_id)
  }
}

pub fn set_status(edit db: State, room_id: Str, seeker_id: Str, status: Status) {
  _ = db.requests.update((room_id, seeker_id), request => { request.status = status })
}
