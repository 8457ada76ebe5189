// These tests break each rule in `State.rules` on purpose. The mutations never do, so nothing else
// would notice if a rule were weakened or removed.
import ./cast { introduction, lifestyle }

fn a_seeker() -> Seeker {
  Seeker { introduction: introduction("Someone"), lifestyle: lifestyle() }
}

// Sam is a seeker.
fn sample_state() -> State {
  var db = State {}
  db.seekers.insert("sam", a_seeker())
  db.seeker_phones.insert("sam", Private<Phone>("sam", "555-0101"))
  db
}

fn is_allowed(user_id: Str, role: Int = 0, make_edit: fn(edit State)) -> Bool {
  before = sample_state()
  var after = copy before, tx = saved_state.fake_tx(user_id, Moment.epoch(), role)
  make_edit(edit after)
  saved_state.run_rules(before, after, edit tx)
  tx.broken_rule is none
}

test "only staff can set someone else's name" {
  expect is_allowed("ann", db => db.names.put("ann", "Ann"))
  expect not is_allowed("bo", db => db.names.put("ann", "Ann"))
  expect is_allowed("bo", Role.staff.rank(), db => db.names.put("ann", "Ann"))
}

test "only a seeker can change their profile" {
  user_id = each("sam", "mal")
  expect is_allowed(user_id, db => db.seekers.remove("sam")) == (user_id == "sam")
  expect is_allowed(user_id, db => db.seeker_phones.remove("sam")) == (user_id == "sam")
  expect is_allowed(user_id, db => db.seekers.put("mal", a_seeker())) == (user_id == "mal")
}
