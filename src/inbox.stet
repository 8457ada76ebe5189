// The requests that a member has sent and received, as they're shown.
import server/backend { User }
import ./access
import ./account { name_of }
import ./board { ShownSeeker }
import ./matching { Dealbreaker }
import ./rows { Request, Side, Status }
import ./state { State }

// Being ruled out isn't saved, so a request is waiting again once the clash goes. `clashes`
// has the reader's own dealbreakers, and is empty if only the other side's are in the way.
pub type Standing =
  | waiting
  | ruled_out(clashes: List<Dealbreaker>)
  | accepted
  | declined
  | withdrawn

fn standing_of(request: Request, mine: Side, theirs: Side) -> Standing {
  match request.status {
    :waiting if matching.is_match(mine, theirs) => :waiting
    :waiting => :ruled_out(matching.clashes(mine, theirs))
    :accepted => :accepted
    :declined => :declined
    :withdrawn => :withdrawn
  }
}

pub table Standing.status(self) -> Status {
  :waiting or :ruled_out(_) => :waiting
  :accepted                 => :accepted
  :declined                 => :declined
  :withdrawn                => :withdrawn
}

// Requests that are still alive come first in a list.
fn Standing.place(self) -> Int {
  match self {
    :waiting => 0
    :accepted => 1
    :ruled_out(_) => 2
    :declined | :withdrawn => 3
  }
}

pub data Sent {
  key room_id: Text,
  room_title: Text,
  host_name: Text,
  is_host_available: Bool,
  message: Text,
  asked_at: Moment,
  standing: Standing,
  may_open_room: Bool,
  address: Text?,
  phone: Text?,
}

pub fn find_sent(db: State, user: User, room_id: Str) -> Sent? {
  request = try access.sent_request(db, user, room_id)
  parties = try access.parties(db, user, (room_id, user.id))
  contact = access.room_contact(db, user, room_id)
  Sent {
    room_id,
    room_title: parties.room.details.title,
    host_name: name_of(db, parties.room.host_id),
    is_host_available: parties.is_host_available,
    message: request.message,
    asked_at: request.asked_at,
    standing: standing_of(request, parties.seeker_side, parties.room.side()),
    may_open_room: access.room_to_open(db, user, room_id) is not none,
    address: contact?.address,
    phone: contact?.phone,
  }
}

// `seeker` is none unless the request is waiting or accepted, and they're available.
pub data Received {
  room_id: Text,
  room_title: Text,
  seeker_id: Text,
  seeker_name: Text,
  is_seeker_available: Bool,
  seeker: ShownSeeker?,
  message: Text,
  asked_at: Moment,
  standing: Standing,
  phone: Text?,
}

pub fn find_received(db: State, user: User, room_id: Str, seeker_id: Str) -> Received? {
  request = try access.received_request(db, user, room_id, seeker_id)
  parties = try access.parties(db, user, (room_id, seeker_id))
  Received {
    room_id,
    room_title: parties.room.details.title,
    seeker_id,
    seeker_name: name_of(db, seeker_id),
    is_seeker_available: parties.is_seeker_available,
    seeker: parties.seeker_profile.map(seeker => ShownSeeker(db, seeker_id, seeker)),
    message: request.message,
    asked_at: request.asked_at,
    standing: standing_of(request, parties.room.side(), parties.seeker_side),
    phone: access.seeker_phone(db, user, room_id, seeker_id),
  }
}

// These two use `map` before `filter_map`, since the proofs of privacy can only follow that.
export query sent(user: User, db: State) -> List<Sent> {
  access.sent_requests(db, user)
    .map(((room_id, _)) => find_sent(db, user, room_id))
    .filter_map(found => found)
    .sorted_by(shown => (shown.standing.place(), -shown.asked_at.ms()))
}

export query received(user: User, db: State) -> List<Received> {
  access.received_requests(db, user)
    .map(((room_id, seeker_id)) => find_received(db, user, room_id, seeker_id))
    .filter_map(found => found)
    .sorted_by(shown => (shown.standing.place(), -shown.asked_at.ms()))
}

// How many requests the user could accept now.
export query waiting_count(user: User, db: State) -> Int {
  received(user, db).count(request => request.standing is :waiting)
}
