import server/backend { fake_user }
import ../share/questions { Answer, Lifestyle }
import ./cast { introduction, lifestyle, listing }
import ./rows { Request, Room, Seeker, Status }

type FewAnswers = List<Answer> where it.size <= 3

data Habits { has: FewAnswers, refuses: FewAnswers }

fn Habits.as_lifestyle(self) -> Lifestyle {
  lifestyle(@has, Answer.all.filter(answer => @refuses.has(answer)))
}

// Another member, with their request for my room and mine for theirs.
data Other { habits: Habits, their_request: Status?, my_request: Status? }

// Everyone is a seeker, and has a room under their own id.
fn add_member(edit db: State, id: Str, chosen: Lifestyle) {
  db.seekers.put(id, Seeker { introduction: introduction(id), lifestyle: chosen })
  db.rooms.put(id, Room { host_id: id, details: listing(id).details, lifestyle: chosen })
}

fn add_request(edit db: State, room_id: Str, seeker_id: Str, given: Status?) {
  status = given else return
  db.requests.put((room_id, seeker_id), Request { message: "Hi", status, asked_at: Moment.epoch() })
}

test "my lists only depend on whether others' dealbreakers rule me out" (
  habits: Habits,
  others: List<Other>,
) {
  (me, mine) = (fake_user("me"), habits.as_lifestyle())
  var db = State {}
  add_member(edit db, "me", mine)
  for i, other in others {
    add_member(edit db, "{i}", other.habits.as_lifestyle())
    add_request(edit db, "me", "{i}", other.their_request)
    add_request(edit db, "{i}", "me", other.my_request)
  }

  before = copy db
  for i, other in others {
    var theirs = other.habits.as_lifestyle()
    is_against_me = theirs.dealbreakers.any(refused => mine.answers.has(refused))
    theirs.dealbreakers = Answer.all.filter(_ => is_against_me)
    add_member(edit db, "{i}", theirs)
  }

  expect board.rooms(me, db) == board.rooms(me, before)
  expect board.seekers(me, db, "me") == board.seekers(me, before, "me")
  expect inbox.sent(me, db) == inbox.sent(me, before)
  expect inbox.received(me, db) == inbox.received(me, before)
}
