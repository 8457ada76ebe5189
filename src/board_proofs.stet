// Proves the promise that a count makes: look at the board, press Drop, and look again, and there
// are exactly that many more. Nothing calls this code.
import server/backend { User }
import ./board
import ./hosting
import ./profile
import ./state { State }

pub fn seeker_gains_what_was_counted(edit db: State, user: User, index: Int) -> Bool {
  claim succeeds and result

  before = board.rooms(user, db) else return true
  cost = before.tally.costs.get(index) else return true
  :answer(answer) = cost.dealbreaker else return true
  profile.set_dealbreaker(user, edit db, answer, false)
  after = board.rooms(user, db) else return false
  after.rooms.size == before.rooms.size + cost.count
}

pub fn host_gains_what_was_counted(edit db: State, user: User, room_id: Text, index: Int) -> Bool {
  claim succeeds and result

  if not db.is_host(user.id, room_id) { return true }
  before = board.seekers(user, db, room_id)
  cost = before.tally.costs.get(index) else return true
  :answer(answer) = cost.dealbreaker else return true
  hosting.set_dealbreaker(user, edit db, room_id, answer, false)
  after = board.seekers(user, db, room_id)
  after.seekers.size == before.seekers.size + cost.count
}
