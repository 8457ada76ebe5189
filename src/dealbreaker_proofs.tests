import server/backend { fake_user }
import ../share/questions { Answer, Lifestyle }
import ./cast { day, introduction, lifestyle, listing }
import ./rows { Introduction, Request, RoomDetails, Status }

type FewAnswers = List<Answer> where it.size <= 3

data Habits { has: FewAnswers, refuses: FewAnswers }

fn Habits.as_lifestyle(self) -> Lifestyle {
  lifestyle(@has, Answer.all.filter(answer => @refuses.has(answer)))
}

// Another member, with their request for my room and mine for theirs.
data Other { habits: Habits, their_request: Status?, my_request: Status? }

// Everyone is a seeker, and has a room under their own id.
fn add_member(edit db: State, id: Str, chosen: Lifestyle) {
  db.seekers.put(id, Seeker { introduction: introduction(id), lifestyle: chosen })
  db.rooms.put(id, Room { host_id: id, details: listing(id).details, lifestyle: chosen })
}

fn add_request(edit db: State, room_id: Str, seeker_id: Str, given: Status?) {
  status = given else return
  db.requests.put((room_id, seeker_id), Request { message: "Hi", status, asked_at: Moment.epoch() })
}

test "my lists only depend on whether others' dealbreakers rule me out" (
  habits: Habits,
  others: List<Other>,
) {
  (me, mine) = (fake_user("me"), habits.as_lifestyle())
  var db = State {}
  add_member(edit db, "me", mine)
  for i, other in others {
    add_member(edit db, "{i}", other.habits.as_lifestyle())
    add_request(edit db, "me", "{i}", other.their_request)
    add_request(edit db, "{i}", "me", other.my_request)
  }

  before = copy db
  for i, other in others {
    var theirs = other.habits.as_lifestyle()
    is_against_me = theirs.dealbreakers.any(refused => mine.answers.has(refused))
    theirs.dealbreakers = Answer.all.filter(_ => is_against_me)
    add_member(edit db, "{i}", theirs)
  }

  expect board.rooms(me, db) == board.rooms(me, before)
  expect board.seekers(me, db, "me") == board.seekers(me, before, "me")
  expect inbox.sent(me, db) == inbox.sent(me, before)
  expect inbox.received(me, db) == inbox.received(me, before)
}

type Few = Int where 1 <= it <= 4

// A member's figures and limits, which their room and their profile share.
data Figures { amount: Few, start: Few, need_by: Few?, is_money_marked: Bool }

fn add_figures(edit db: State, id: Str, figures: Figures) {
  Figures { amount, start, need_by, is_money_marked } = figures
  limits = Limits { is_money_marked, need_by: need_by.map(number => day(5, number)) }
  details = RoomDetails { ..listing(id).details, rent: amount, available_from: day(5, start) }
  written = Introduction { ..introduction(id), budget: amount, move_in: day(5, start) }
  db.seekers.put(id, Seeker { introduction: written, lifestyle: lifestyle(), limits })
  db.rooms.put(id, Room { host_id: id, details, lifestyle: lifestyle(), limits })
}

test "my lists only depend on whether others' limits rule me out" (
  mine: Figures,
  others: List<Figures>,
) {
  me = fake_user("me")
  var db = State {}
  add_figures(edit db, "me", mine)
  for i, theirs in others {
    add_figures(edit db, "{i}", theirs)
    add_request(edit db, "me", "{i}", :waiting)
    add_request(edit db, "{i}", "me", :waiting)
  }

  before = copy db
  for i, theirs in others {
    is_too_late = theirs.need_by is some(last) and mine.start > last
    changed = if is_too_late {
      Figures { ..theirs, need_by: 1, is_money_marked: not theirs.is_money_marked }
    } else {
      Figures {
        ..theirs,
        need_by: none,
        is_money_marked: theirs.is_money_marked != (theirs.amount == mine.amount),
      }
    }

    add_figures(edit db, "{i}", changed)
  }

  expect board.rooms(me, db) == board.rooms(me, before)
  expect board.seekers(me, db, "me") == board.seekers(me, before, "me")
  expect inbox.sent(me, db) == inbox.sent(me, before)
  expect inbox.received(me, db) == inbox.received(me, before)
}
