// These tests break each rule in `State.rules` on purpose. The mutations never do, so nothing else
// would notice if a rule were weakened or removed.
import ./cast { introduction, lifestyle, listing }

fn a_seeker() -> Seeker {
  Seeker { introduction: introduction("Someone"), lifestyle: lifestyle() }
}

fn room_of(host_id: Str) -> Room {
  Room { host_id, details: listing("Attic").details, lifestyle: lifestyle() }
}

// Sam is a seeker, and Hana is the attic's host.
fn sample_state() -> State {
  var db = State {}
  db.seekers.insert("sam", a_seeker())
  db.seeker_phones.insert("sam", Private<Phone>("sam", "555-0101"))
  db.rooms.insert("attic", room_of("hana"))
  db.contacts.insert("attic", Private("hana", Contact {
    address: "14 Alder Road",
    phone: "555-0199",
  }))

  db
}

fn is_allowed(user_id: Str, role: Int = 0, make_edit: fn(edit State)) -> Bool {
  is_allowed_from(sample_state(), user_id, role, make_edit)
}

fn is_allowed_from(before: State, user_id: Str, role: Int = 0, make_edit: fn(edit State)) -> Bool {
  var after = copy before, tx = saved_state.fake_tx(user_id, Moment.epoch(), role)
  make_edit(edit after)
  saved_state.run_rules(before, after, edit tx)
  tx.broken_rule is none
}

test "only staff can set someone else's name" {
  expect is_allowed("ann", db => db.names.put("ann", "Ann"))
  expect not is_allowed("bo", db => db.names.put("ann", "Ann"))
  expect is_allowed("bo", Role.staff.rank(), db => db.names.put("ann", "Ann"))
}

test "only staff can take someone off the board" {
  expect not is_allowed("sam", db => db.disabled.put("hana", Moment.epoch()))
  expect is_allowed("ann", Role.staff.rank(), db => db.disabled.put("hana", Moment.epoch()))
}

test "only a seeker can change their profile" {
  user_id = each("sam", "mal")
  expect is_allowed(user_id, db => db.seekers.remove("sam")) == (user_id == "sam")
  expect is_allowed(user_id, db => db.seeker_phones.remove("sam")) == (user_id == "sam")
  expect is_allowed(user_id, db => db.seekers.put("mal", a_seeker())) == (user_id == "mal")
}

test "only its host can change a room" {
  user_id = each("hana", "mal")
  expect is_allowed(user_id, db => db.rooms.put("loft", room_of("hana"))) == (user_id == "hana")
  expect is_allowed(user_id, db => db.rooms.remove("attic")) == (user_id == "hana")
  expect is_allowed(user_id, db => db.contacts.remove("attic")) == (user_id == "hana")
  expect not is_allowed(user_id, db => db.rooms.put("attic", room_of("mal")))
}

test "only its host can invite someone to a room" {
  user_id = each("hana", "sam")
  is_let = is_allowed(user_id, db => db.invitations.put(("attic", "sam"), Moment.epoch()))
  expect is_let == (user_id == "hana")
}

fn set_status(edit db: State, status: Status?) {
  pairing: Pairing = ("attic", "sam")
  if status is some(given) {
    db.requests.put(pairing, Request { message: "Hello", status: given, asked_at: Moment.epoch() })
  } else {
    db.requests.remove(pairing)
  }
}

// Whether this user may move Sam's request for the attic from one status to another.
fn may_move(user_id: Str, from: Status?, to: Status?, start: State = sample_state()) -> Bool {
  var before = copy start
  set_status(edit before, from)
  is_allowed_from(before, user_id, db => set_status(edit db, to))
}

test "only the seeker asks or withdraws, and only the host answers" {
  user_id = each("sam", "hana", "mal")
  expect may_move(user_id, none, :waiting) == (user_id == "sam")
  expect may_move(user_id, :waiting, :withdrawn) == (user_id == "sam")
  expect may_move(user_id, :waiting, :accepted) == (user_id == "hana")
  expect may_move(user_id, :waiting, :declined) == (user_id == "hana")
}

test "only a waiting request is accepted, and a declined one stays so" {
  expect not may_move("hana", none, each(Status.accepted, Status.declined))
  expect not may_move("hana", each(Status.withdrawn, Status.declined), :accepted)
  expect not may_move("sam", :declined, each(Status.waiting, Status.withdrawn))
}

test "a request makes just the moves that NOTES.md gives, whoever tries" {
  moves: [(Str, Status?, Status?)] = [
    ("sam", none, :waiting),
    ("sam", :waiting, :withdrawn),
    ("sam", :accepted, :withdrawn),
    ("sam", :withdrawn, :waiting),
    ("hana", :waiting, :accepted),
    ("hana", :waiting, :declined),
    ("hana", :accepted, :declined),
  ]

  user_id: Str = each("sam", "hana", "mal")
  statuses: [Status?] = [none, :waiting, :accepted, :declined, :withdrawn]
  for from in statuses {
    for to in statuses {
      expect may_move(user_id, from, to) == (from == to or moves.has((user_id, from, to)))
    }
  }
}

test "a request is removed by its host, along with its room" {
  var before = sample_state()
  set_status(edit before, each(Status.waiting, :accepted, :declined, :withdrawn))
  user_id = each("sam", "hana", "mal")
  is_let = is_allowed_from(before, user_id, db => {
    set_status(edit db, none)
    db.rooms.remove("attic")
  })

  expect is_let == (user_id == "hana")
}

test "only asking anew can change what a request says, or when it was asked" {
  var before = sample_state()
  set_status(edit before, :waiting)
  (user_id, status) =
    each(("hana", Status.accepted), ("hana", :declined), ("sam", :withdrawn), ("sam", :waiting))
  (message, asked_at) = each(("Goodbye", Moment.epoch()), ("Hello", Moment.epoch() + 1s))
  rewritten = Request { message, status, asked_at }
  expect not is_allowed_from(before, user_id, db => db.requests.put(("attic", "sam"), rewritten))
}

test "nobody asks about their own room, or one that's off the board" {
  var db = sample_state()
  match each("own", "unlisted", "disabled") {
    "own" => db.rooms.put("attic", room_of("sam"))
    "unlisted" => db.rooms.put("attic", Room { ..room_of("hana"), is_listed: false })
    else => db.disabled.put("hana", Moment.epoch())
  }

  expect not may_move("sam", none, :waiting, db) and not may_move("sam", :withdrawn, :waiting, db)
  expect may_move("sam", :waiting, :withdrawn, db)
}

test "a request that's ruled out isn't made or accepted" {
  (cat_owner, allergic) = (lifestyle(has: [:cats]), lifestyle(refuses: [:cats]))
  (hanas, sams) = each((cat_owner, allergic), (allergic, cat_owner))
  var db = sample_state()
  db.rooms.put("attic", Room { ..room_of("hana"), lifestyle: hanas })
  db.seekers.put("sam", Seeker { ..a_seeker(), lifestyle: sams })
  expect not may_move("sam", none, :waiting, db) and not may_move("hana", :waiting, :accepted, db)
  expect may_move("sam", :waiting, :withdrawn, db) and may_move("hana", :waiting, :declined, db)
}
