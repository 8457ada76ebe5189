// Proves that what's shown of someone depends on their dealbreakers and limits in only one way:
// whether they rule the viewer out. A proof can't compare two walks of a table that has changed, so
// this covers each item of a list, and dealbreaker_proofs.tests covers whole replies. Nothing calls
// this code.
import server/backend { User }
import ../share/questions { Dealbreakers }
import ./board { ShownRoom, ShownSeeker }
import ./every_call { reply_to }
import ./inbox
import ./rows { Limits, Room, Seeker, Side }
import ./state { State }

// All that someone's dealbreakers could be changed to.
pub data OtherDealbreakers { dealbreakers: Dealbreakers, limits: Limits }

fn OtherDealbreakers.given_to_room(self, room: Room) -> Room {
  var changed = copy room
  changed.lifestyle.dealbreakers = @dealbreakers
  changed.limits = @limits
  changed
}

fn OtherDealbreakers.given_to_seeker(self, seeker: Seeker) -> Seeker {
  var changed = copy seeker
  changed.lifestyle.dealbreakers = @dealbreakers
  changed.limits = @limits
  changed
}

fn rules_out(theirs: Side, mine: Side) -> Bool {
  (rent, budget) = if theirs.is_host {
    (theirs.amount, mine.amount)
  } else {
    (mine.amount, theirs.amount)
  }

  mine.lifestyle.answers.any(answer => theirs.lifestyle.dealbreakers.has(answer))
    or (theirs.limits.is_money_marked and rent > budget)
    or (theirs.limits.need_by is some(day) and mine.start > day)
}

// Gives someone else's room other dealbreakers, unless they'd change its verdict on the user.
fn change_for_room(edit db: State, user: User, room_id: Str, others: OtherDealbreakers) {
  room = db.rooms.get(room_id) else return
  if room.host_id == user.id { return }
  changed = others.given_to_room(room)
  if db.seekers.get(user.id) is some(me) {
    if rules_out(changed.side(), me.side()) != rules_out(room.side(), me.side()) { return }
  }

  db.rooms.put(room_id, changed)
}

pub fn room_card_ignores_them(
  edit db: State,
  user: User,
  id: Text,
  others: OtherDealbreakers,
) -> Bool {
  claim result

  room = db.rooms.get(id) else return true
  before = ShownRoom(db, user, id, room)
  change_for_room(edit db, user, id, others)
  before == ShownRoom(db, user, id, others.given_to_room(room))
}

pub fn room_page_ignores_them(
  edit db: State,
  user: User,
  id: Text,
  others: OtherDealbreakers,
) -> ProofOnly<Bool> {
  claim result

  before = reply_to(user, db, :room_page(id))
  change_for_room(edit db, user, id, others)
  after = reply_to(user, db, :room_page(id))
  proof_only(identical(before, after))
}

pub fn sent_request_ignores_them(
  edit db: State,
  user: User,
  id: Text,
  others: OtherDealbreakers,
) -> Bool {
  claim result

  before = inbox.find_sent(db, user, id)
  change_for_room(edit db, user, id, others)
  before == inbox.find_sent(db, user, id)
}

pub fn seeker_card_ignores_them(edit db: State, id: Text, others: OtherDealbreakers) -> Bool {
  claim result

  seeker = db.seekers.get(id) else return true
  before = ShownSeeker(db, id, seeker)
  changed = others.given_to_seeker(seeker)
  db.seekers.put(id, changed)
  before == ShownSeeker(db, id, changed)
}

pub fn received_request_ignores_them(
  edit db: State,
  user: User,
  room_id: Text,
  id: Text,
  others: OtherDealbreakers,
) -> Bool {
  claim result

  room = db.rooms.get(room_id) else return true
  seeker = db.seekers.get(id) else return true
  changed = others.given_to_seeker(seeker)
  if rules_out(changed.side(), room.side()) != rules_out(seeker.side(), room.side()) { return true }

  before = inbox.find_received(db, user, room_id, id)
  db.seekers.put(id, changed)
  before == inbox.find_received(db, user, room_id, id)
}
