// Proves the promise that a count makes: look at the board, press Drop or take a step, and look
// again, and there are exactly that many more. Those are rules 2 and 10 in NOTES.md. Nothing calls
// this code.
import server/backend { User }
import ./access
import ./board
import ./hosting
import ./matching
import ./profile
import ./rows { Side }
import ./state { State }

pub fn seeker_gains_what_was_counted(edit db: State, user: User, index: Int) -> Bool {
  claim succeeds and result

  before = board.rooms(user, db) else return true
  cost = before.tally.costs.get(index) else return true
  mine = (db.seekers.get(user.id) else return false).side()
  spec others = access.rooms_not_hidden(db, user.id).map(((_, room)) => room.side())
  match cost.dealbreaker {
    :answer(answer) => profile.set_dealbreaker(user, edit db, answer, false)
    :money(_) => profile.adjust(user, edit db, :money(false))
    :date(day) => profile.adjust(user, edit db, :need_by(day, none))
  }

  changed = (db.seekers.get(user.id) else return false).side()
  proof matching.drop_as_counted(cost.dealbreaker, mine, changed, others)
  after = board.rooms(user, db) else return false
  after.rooms.size == before.rooms.size + cost.count
}

pub fn host_gains_what_was_counted(edit db: State, user: User, room_id: Text, index: Int) -> Bool {
  claim succeeds and result

  if not db.is_host(user.id, room_id) { return true }
  before = board.seekers(user, db, room_id)
  cost = before.tally.costs.get(index) else return true
  mine = access.own_room(db, user, room_id).side()
  spec others = access.seekers_on_board(db, user.id).map(((_, seeker)) => seeker.side())
  match cost.dealbreaker {
    :answer(answer) => hosting.set_dealbreaker(user, edit db, room_id, answer, false)
    :money(_) => hosting.adjust(user, edit db, room_id, :money(false))
    :date(day) => hosting.adjust(user, edit db, room_id, :need_by(day, none))
  }

  changed = access.own_room(db, user, room_id).side()
  proof matching.drop_as_counted(cost.dealbreaker, mine, changed, others)
  after = board.seekers(user, db, room_id)
  after.seekers.size == before.seekers.size + cost.count
}

// `State.rules` holds every saved profile and room to this.
spec fn has_dates_in_order(mine: Side) -> Bool {
  not (mine.limits.need_by is some(day) and day < mine.start)
}

pub fn seeker_gains_what_a_step_offered(edit db: State, user: User, index: Int) -> Bool {
  proved require db.seekers.row(user.id) is some(me) and has_dates_in_order(me.side())
  claim succeeds and result

  before = board.rooms(user, db) else return false
  step = before.tally.costs.get(index)?.step else return true
  profile.adjust(user, edit db, step.change)
  after = board.rooms(user, db) else return false
  after.rooms.size == before.rooms.size + step.count
}

pub fn host_gains_what_a_step_offered(
  edit db: State,
  user: User,
  room_id: Text,
  index: Int,
) -> Bool {
  proved require db.rooms.row(room_id) is some(room)
    and room.host_id == user.id
    and has_dates_in_order(room.side())
  claim succeeds and result

  before = board.seekers(user, db, room_id)
  step = before.tally.costs.get(index)?.step else return true
  hosting.adjust(user, edit db, room_id, step.change)
  after = board.seekers(user, db, room_id)
  after.seekers.size == before.seekers.size + step.count
}
