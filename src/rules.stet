// How the saved rows may change. Each function compares the State before a change with the State
// after it, and `State.rules` and `State.invariants` hold every change to all of them.
import ./rows { Status }
import ./state { State }

// ## Profiles and rooms

pub fn only_own_profile(before: State, after: State, user_id: Str) -> Bool {
  after.seekers.all_changes(before.seekers, (id, _, _) => id == user_id)
    and after.seeker_phones.all_changes(before.seeker_phones, (id, _, _) => id == user_id)
    and after.seeker_phones.all_new_values(
      before.seeker_phones,
      row => row.owner,
      id => id == user_id,
    )
}

pub fn only_own_rooms(before: State, after: State, user_id: Str) -> Bool {
  State { rooms, photos, invitations, contacts, .. } = after
  rooms.all_old_rows(before.rooms, room => room.host_id == user_id)
    and rooms.all_new_values(before.rooms, room => room.host_id, id => id == user_id)
    and photos.all_changes(before.photos, (key, _, _) => before.is_host(user_id, key.0))
    and invitations.all_changes(before.invitations, (key, _, _) => before.is_host(user_id, key.0))
    and contacts.all_new_values(before.contacts, row => row.owner, id => id == user_id)
    and contacts.all_changes(before.contacts, (room_id, _, _) => {
      before.is_host(user_id, room_id) or after.is_host(user_id, room_id)
    })
}

pub fn needed_no_sooner_than_start(before: State, after: State) -> Bool {
  after.seekers.all_new_values(
    before.seekers,
    seeker => (seeker.introduction.move_in, seeker.limits.need_by),
    ((start, need_by)) => start <= (need_by else start),
  )
    and after.rooms.all_new_values(
      before.rooms,
      room => (room.details.available_from, room.limits.need_by),
      ((start, need_by)) => start <= (need_by else start),
    )
}

// ## Requests

// A request is removed along with its room, so that's the host's doing.
pub fn by_the_right_side(before: State, after: State, user_id: Str) -> Bool {
  after.requests.all_changes(before.requests, (pairing, _, request) => {
    (room_id, seeker_id) = pairing
    match request?.status {
      some(:waiting) | some(:withdrawn) => seeker_id == user_id
      some(:accepted) | some(:declined) | none => before.is_host(user_id, room_id)
    }
  })
}

table may_become(from: Status, to: Status) -> Bool {
  :waiting   | :accepted or :declined or :withdrawn => true
  :accepted  | :declined or :withdrawn              => true
  :withdrawn | :waiting or :declined                => true
  _          | _                                    => false
}

pub fn statuses_in_order(before: State, after: State) -> Bool {
  after.requests.all_changes(before.requests, (_, earlier, later) => {
    match (earlier?.status, later?.status) {
      (none, to) => to == :waiting
      (some(from), some(to)) => may_become(from, to)
      (some(_), none) => true
    }
  })
}

// Otherwise, removing a declined request would let its seeker ask again.
pub fn removed_only_with_room(before: State, after: State) -> Bool {
  after.requests.all_changes(before.requests, (pairing, _, request) => {
    request is not none or not after.rooms.has(pairing.0)
  })
}

pub fn written_only_by_asking(before: State, after: State) -> Bool {
  after.requests.all_changes(before.requests, (_, earlier, later) => {
    request = later else return true
    request.status is :waiting
      or (earlier?.message == request.message and earlier?.asked_at == request.asked_at)
  })
}

pub fn only_about_offered_rooms(before: State, after: State) -> Bool {
  after.requests.all_changes(before.requests, (pairing, _, request) => {
    if request?.status != :waiting { return true }
    (room_id, seeker_id) = pairing
    room = after.rooms.get(room_id) else return false
    room.is_listed and room.host_id != seeker_id and not after.disabled.has(room.host_id)
  })
}

pub fn only_while_fitting(before: State, after: State) -> Bool {
  after.requests.all_changes(before.requests, (pairing, _, request) => {
    (room_id, seeker_id) = pairing
    request?.status is not (some(:waiting) | some(:accepted)) or after.fits(room_id, seeker_id)
  })
}

// ## Invitations

// An invitation can't be renewed, or removed to make way for another.
pub fn invited_once_if_fitting(before: State, after: State) -> Bool {
  after.invitations.all_changes(before.invitations, (pairing, earlier, later) => {
    (room_id, seeker_id) = pairing
    if later is none { return not after.rooms.has(room_id) }
    are_on_board = after.rooms.get(room_id)?.is_listed == true
      and after.seekers.get(seeker_id)?.is_listed == true
      and not after.disabled.has(seeker_id)
    earlier is none
      and are_on_board
      and after.fits(room_id, seeker_id)
      and not after.is_host(seeker_id, room_id)
  })
}

pub fn mailed_a_day_apart(before: State, after: State, user_id: Str) -> Bool {
  after.invitation_mails.all_changes(before.invitation_mails, (key, earlier, later) => {
    mailed_at = later else return false
    key.0 == user_id and not (earlier is some(last) and mailed_at - last < 24h)
  })
}

// ## Hidden rooms

// A deleted room is forgotten, and that's the only way for anyone else to remove one of these rows.
pub fn hidden_only_by_its_seeker(before: State, after: State, user_id: Str) -> Bool {
  after.hidden_rooms.all_changes(before.hidden_rooms, (pairing, _, later) => {
    (room_id, seeker_id) = pairing
    seeker_id == user_id or (later is none and not after.rooms.has(room_id))
  })
}

// ## Rows that go together

pub fn only_added_to_rooms(before: State, after: State) -> Bool {
  State { rooms, photos, requests, invitations, hidden_rooms, .. } = after
  photos.all_changes(before.photos, (key, _, row) => row is none or rooms.has(key.0))
    and requests.all_changes(before.requests, (key, _, row) => row is none or rooms.has(key.0))
    and invitations.all_changes(
      before.invitations,
      (key, _, row) => row is none or rooms.has(key.0),
    )
    and hidden_rooms.all_changes(
      before.hidden_rooms,
      (key, _, row) => row is none or rooms.has(key.0),
    )
}

pub fn deleted_with_room(before: State, after: State) -> Bool {
  State { rooms, photos, requests, invitations, hidden_rooms, .. } = after
  rooms.all_changes(before.rooms, (id, _, room) => {
    if room is not none { return true }
    photos.count_under(id) == 0
      and requests.count_under(id) == 0
      and invitations.count_under(id) == 0
      and hidden_rooms.count_under(id) == 0
  })
}

// Otherwise, an acceptance could have nothing to reveal, or an address could outlast its room.
pub fn saved_with_contact(before: State, after: State) -> Bool {
  State { rooms, contacts, seekers, seeker_phones, .. } = after
  rooms.all_changes(before.rooms, (id, _, _) => keeps_contact(before, after, id))
    and contacts.all_changes(before.contacts, (id, _, _) => keeps_contact(before, after, id))
    and seekers.all_changes(before.seekers, (id, _, _) => keeps_phone(before, after, id))
    and seeker_phones.all_changes(
      before.seeker_phones,
      (id, _, _) => keeps_phone(before, after, id),
    )
}

// A proof starts from any rows at all, so these two pass over a pair that was already apart.
fn keeps_contact(before: State, after: State, id: Str) -> Bool {
  after.rooms.has(id) == after.contacts.has(id) or before.rooms.has(id) != before.contacts.has(id)
}

fn keeps_phone(before: State, after: State, id: Str) -> Bool {
  after.seekers.has(id) == after.seeker_phones.has(id)
    or before.seekers.has(id) != before.seeker_phones.has(id)
}
