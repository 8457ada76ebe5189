// Proves that what's shown of someone depends on their dealbreakers in only one way: whether they
// rule the viewer out. A proof can't compare two walks of a table that has changed, so this covers
// each item of a list, and dealbreaker_proofs.tests covers whole replies. Nothing calls this code.
import server/backend { User }
import ../share/questions { Answer, Dealbreakers }
import ./board { ShownRoom, ShownSeeker }
import ./every_call { reply_to }
import ./inbox
import ./state { State }

fn rules_out(dealbreakers: [Answer], answers: [Answer]) -> Bool {
  answers.any(answer => dealbreakers.has(answer))
}

// Gives someone else's room other dealbreakers, unless they'd change its verdict on the user.
fn change_for_room(edit db: State, user: User, room_id: Str, others: Dealbreakers) {
  var room = db.rooms.get(room_id) else return
  if room.host_id == user.id { return }
  if db.seekers.get(user.id) is some(me) {
    mine = me.lifestyle.answers
    if rules_out(others, mine) != rules_out(room.lifestyle.dealbreakers, mine) { return }
  }

  room.lifestyle.dealbreakers = others
  db.rooms.put(room_id, room)
}

pub fn room_card_hides_them(edit db: State, user: User, id: Text, others: Dealbreakers) -> Bool {
  claim result

  var room = db.rooms.get(id) else return true
  before = ShownRoom(db, user, id, room)
  change_for_room(edit db, user, id, others)
  room.lifestyle.dealbreakers = others
  before == ShownRoom(db, user, id, room)
}

pub fn room_page_hides_them(
  edit db: State,
  user: User,
  id: Text,
  others: Dealbreakers,
) -> ProofOnly<Bool> {
  claim result

  before = reply_to(user, db, :room_page(id))
  change_for_room(edit db, user, id, others)
  after = reply_to(user, db, :room_page(id))
  proof_only(identical(before, after))
}

pub fn sent_request_hides_them(edit db: State, user: User, id: Text, others: Dealbreakers) -> Bool {
  claim result

  before = inbox.find_sent(db, user, id)
  change_for_room(edit db, user, id, others)
  before == inbox.find_sent(db, user, id)
}

pub fn seeker_card_hides_them(edit db: State, id: Text, others: Dealbreakers) -> Bool {
  claim result

  var seeker = db.seekers.get(id) else return true
  before = ShownSeeker(db, id, seeker)
  seeker.lifestyle.dealbreakers = others
  db.seekers.put(id, seeker)
  before == ShownSeeker(db, id, seeker)
}

pub fn received_request_hides_them(
  edit db: State,
  user: User,
  room_id: Text,
  id: Text,
  others: Dealbreakers,
) -> Bool {
  claim result

  room = db.rooms.get(room_id) else return true
  var seeker = db.seekers.get(id) else return true
  mine = room.lifestyle.answers
  if rules_out(others, mine) != rules_out(seeker.lifestyle.dealbreakers, mine) { return true }

  before = inbox.find_received(db, user, room_id, id)
  seeker.lifestyle.dealbreakers = others
  db.seekers.put(id, seeker)
  before == inbox.find_received(db, user, room_id, id)
}
