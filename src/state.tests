// These tests break each rule in `State.rules` on purpose. The mutations never do, so nothing else
// would notice if a rule were weakened or removed.
import ./cast { introduction, lifestyle, listing }

fn a_seeker() -> Seeker {
  Seeker { introduction: introduction("Someone"), lifestyle: lifestyle() }
}

fn room_of(host_id: Str) -> Room {
  Room { host_id, details: listing("Attic").details, lifestyle: lifestyle() }
}

// Sam is a seeker, and Hana is the attic's host.
fn sample_state() -> State {
  var db = State {}
  db.seekers.insert("sam", a_seeker())
  db.seeker_phones.insert("sam", Private<Phone>("sam", "555-0101"))
  db.rooms.insert("attic", room_of("hana"))
  db.contacts.insert("attic", Private("hana", Contact {
    address: "14 Alder Road",
    phone: "555-0199",
  }))

  db
}

fn is_allowed(user_id: Str, role: Int = 0, make_edit: fn(edit State)) -> Bool {
  before = sample_state()
  var after = copy before, tx = saved_state.fake_tx(user_id, Moment.epoch(), role)
  make_edit(edit after)
  saved_state.run_rules(before, after, edit tx)
  tx.broken_rule is none
}

test "only staff can set someone else's name" {
  expect is_allowed("ann", db => db.names.put("ann", "Ann"))
  expect not is_allowed("bo", db => db.names.put("ann", "Ann"))
  expect is_allowed("bo", Role.staff.rank(), db => db.names.put("ann", "Ann"))
}

test "only a seeker can change their profile" {
  user_id = each("sam", "mal")
  expect is_allowed(user_id, db => db.seekers.remove("sam")) == (user_id == "sam")
  expect is_allowed(user_id, db => db.seeker_phones.remove("sam")) == (user_id == "sam")
  expect is_allowed(user_id, db => db.seekers.put("mal", a_seeker())) == (user_id == "mal")
}

test "only its host can change a room" {
  user_id = each("hana", "mal")
  expect is_allowed(user_id, db => db.rooms.put("loft", room_of("hana"))) == (user_id == "hana")
  expect is_allowed(user_id, db => db.rooms.remove("attic")) == (user_id == "hana")
  expect is_allowed(user_id, db => db.contacts.remove("attic")) == (user_id == "hana")
  expect not is_allowed(user_id, db => db.rooms.put("attic", room_of("mal")))
}
