// These tests break each of State's rules and invariants on purpose. The mutations never do, so
// nothing else would notice if one were weakened or removed.
import server/attachments
import ./cast { april_first, introduction, lifestyle, listing }
import ./rows { Limits }

fn a_seeker() -> Seeker {
  Seeker { introduction: introduction("Someone"), lifestyle: lifestyle() }
}

fn room_of(host_id: Str) -> Room {
  Room { host_id, details: listing("Attic").details, lifestyle: lifestyle() }
}

fn a_photo() -> SavedFile {
  SavedFile { file: attachments.fake_file(), name: "room", media_type: "image/jpeg" }
}

fn contact_of(host_id: Str, phone: Phone = "555-0199") -> Private<Contact> {
  Private(host_id, Contact { address: "14 Alder Road", phone })
}

fn add_seeker(edit db: State, id: Str) {
  db.seekers.insert(id, a_seeker())
  db.seeker_phones.insert(id, Private<Phone>(id, "555-0101"))
}

fn add_room(edit db: State, id: Str, host_id: Str) {
  db.rooms.insert(id, room_of(host_id))
  db.contacts.insert(id, contact_of(host_id))
}

fn remove_attic(edit db: State) {
  db.rooms.remove("attic")
  db.contacts.remove("attic")
}

// Sam is a seeker, and Hana is the attic's host.
fn sample_state() -> State {
  var db = State {}
  add_seeker(edit db, "sam")
  add_room(edit db, "attic", "hana")
  db
}

fn is_allowed(user_id: Str, role: Int = 0, make_edit: fn(edit State)) -> Bool {
  is_allowed_from(sample_state(), user_id, role, make_edit)
}

fn is_allowed_from(before: State, user_id: Str, role: Int = 0, make_edit: fn(edit State)) -> Bool {
  var after = copy before, tx = saved_state.fake_tx(user_id, Moment.epoch(), role)
  make_edit(edit after)
  saved_state.run_rules(before, after, edit tx)
  tx.broken_rule is none
}

test "only staff can set someone else's name" {
  expect is_allowed("ann", db => db.names.put("ann", "Ann"))
  expect not is_allowed("bo", db => db.names.put("ann", "Ann"))
  expect is_allowed("bo", Role.staff.rank(), db => db.names.put("ann", "Ann"))
}

test "only staff can take someone off the board" {
  expect not is_allowed("sam", db => db.disabled.put("hana", Moment.epoch()))
  expect is_allowed("ann", Role.staff.rank(), db => db.disabled.put("hana", Moment.epoch()))
}

test "only a seeker can change their profile" {
  user_id = each("sam", "mal")
  (unlisted, phone) = (Seeker { ..a_seeker(), is_listed: false }, Private<Phone>("sam", "555-0777"))
  expect is_allowed(user_id, db => db.seekers.put("sam", unlisted)) == (user_id == "sam")
  expect is_allowed(user_id, db => db.seeker_phones.put("sam", phone)) == (user_id == "sam")
  expect is_allowed(user_id, db => add_seeker(edit db, "mal")) == (user_id == "mal")
  may_remove = is_allowed(user_id, db => {
    db.seekers.remove("sam")
    db.seeker_phones.remove("sam")
  })

  expect may_remove == (user_id == "sam")
}

test "only its host can change a room" {
  user_id = each("hana", "mal")
  contact = contact_of("hana", "555-0777")
  expect is_allowed(user_id, db => add_room(edit db, "loft", "hana")) == (user_id == "hana")
  expect is_allowed(user_id, db => remove_attic(edit db)) == (user_id == "hana")
  expect is_allowed(user_id, db => db.contacts.put("attic", contact)) == (user_id == "hana")
  expect is_allowed(user_id, db => db.photos.put(("attic", "1"), a_photo())) == (user_id == "hana")
  expect not is_allowed(user_id, db => db.rooms.put("attic", room_of("mal")))
}

test "a need-by date isn't before its writer's own date" {
  days = each(-1, 0, 1)
  limits = Limits { need_by: april_first.plus_days(days) }
  (seeker, room) = (Seeker { ..a_seeker(), limits }, Room { ..room_of("hana"), limits })
  expect is_allowed("sam", db => db.seekers.put("sam", seeker)) == (days >= 0)
  expect is_allowed("hana", db => db.rooms.put("attic", room)) == (days >= 0)
}

test "nobody can move someone else's contact details to their own room or profile" {
  expect not is_allowed("hana", db => db.contacts.put("attic", contact_of("ivo")))
  expect not is_allowed("sam", db => db.seeker_phones.put("sam", Private<Phone>("tia", "555-0777")))
}

test "contact details come and go with their room or profile" {
  expect not is_allowed("hana", db => db.rooms.put("loft", room_of("hana")))
  expect not is_allowed("hana", db => db.rooms.remove("attic"))
  expect not is_allowed("hana", db => db.contacts.remove("attic"))
  expect not is_allowed("mal", db => db.seekers.put("mal", a_seeker()))
  expect not is_allowed("sam", db => db.seekers.remove("sam"))
  expect not is_allowed("sam", db => db.seeker_phones.remove("sam"))
}

test "a room isn't deleted without the rows that belong to it" {
  var before = sample_state()
  match each("photo", "invitation", "hidden", "request") {
    "hidden" => before.hidden_rooms.put(("attic", "sam"), Moment.epoch())
    "photo" => before.photos.put(("attic", "1"), a_photo())
    "invitation" => before.invitations.put(("attic", "sam"), Moment.epoch())
    else => set_status(edit before, :accepted)
  }

  expect not is_allowed_from(before, "hana", db => remove_attic(edit db))
}

// The other rules refuse these changes too, so this calls just the one that a start depends on.
test "a row that belongs to a room has to have one" {
  (before, room_id) = (sample_state(), each("attic", "loft"))
  var after = copy before
  request = Request { message: "Hello", status: :waiting, asked_at: Moment.epoch() }
  match each("photo", "invitation", "hidden", "request") {
    "hidden" => after.hidden_rooms.put((room_id, "sam"), Moment.epoch())
    "photo" => after.photos.put((room_id, "1"), a_photo())
    "invitation" => after.invitations.put((room_id, "sam"), Moment.epoch())
    else => after.requests.put((room_id, "sam"), request)
  }

  expect rules.only_added_to_rooms(before, after) == (room_id == "attic")
}

test "only its host can invite someone to a room" {
  user_id = each("hana", "sam")
  is_let = is_allowed(user_id, db => db.invitations.put(("attic", "sam"), Moment.epoch()))
  expect is_let == (user_id == "hana")
}

test "only someone else who fits is invited, and only once" {
  var before = sample_state()
  match each("ruled out", "own room", "unlisted", "disabled", "off the board", "invited") {
    "ruled out" =>
      before.seekers.put("sam", Seeker { ..a_seeker(), lifestyle: lifestyle(refuses: [:no_pets]) })
    "own room" => before.rooms.put("attic", room_of("sam"))
    "unlisted" => before.seekers.put("sam", Seeker { ..a_seeker(), is_listed: false })
    "disabled" => before.disabled.put("sam", Moment.epoch())
    "off the board" => before.rooms.put("attic", Room { ..room_of("hana"), is_listed: false })
    else => before.invitations.put(("attic", "sam"), Moment.epoch())
  }

  later = Moment.epoch() + 1s
  expect not is_allowed_from(
    before,
    each("hana", "sam"),
    db => db.invitations.put(("attic", "sam"), later),
  )
}

test "an invitation stays for as long as its room does" {
  var before = sample_state()
  before.invitations.put(("attic", "sam"), Moment.epoch())
  expect not is_allowed_from(before, "hana", db => db.invitations.remove(("attic", "sam")))
}

test "only its host moves the time of an invitation's mail, and only by a day or more" {
  var before = sample_state()
  before.invitation_mails.put(("hana", "sam"), Moment.epoch())
  (user_id, gap) = (each("hana", "sam"), each(23h, 24h))
  is_let = is_allowed_from(before, user_id, db => {
    db.invitation_mails.put(("hana", "sam"), Moment.epoch() + gap)
  })

  expect is_let == (user_id == "hana" and gap == 24h)
  expect not is_allowed_from(before, user_id, db => db.invitation_mails.remove(("hana", "sam")))
}

test "only a seeker hides or unhides a room for themselves, unless it's deleted" {
  (user_id, role) = (each("sam", "hana", "mal"), each(0, Role.admin.rank()))
  pairing: Pairing = ("attic", "sam")
  expect is_allowed(user_id, role, db => db.hidden_rooms.put(pairing, Moment.epoch()))
    == (user_id == "sam")

  var before = sample_state()
  before.hidden_rooms.put(pairing, Moment.epoch())
  expect is_allowed_from(before, user_id, role, db => db.hidden_rooms.remove(pairing))
    == (user_id == "sam")
  may_forget = is_allowed_from(before, user_id, role, db => {
    db.hidden_rooms.remove(pairing)
    remove_attic(edit db)
  })

  expect may_forget == (user_id == "hana")
}

fn set_status(edit db: State, status: Status?) {
  pairing: Pairing = ("attic", "sam")
  if status is some(given) {
    db.requests.put(pairing, Request { message: "Hello", status: given, asked_at: Moment.epoch() })
  } else {
    db.requests.remove(pairing)
  }
}

// Whether this user may move Sam's request for the attic from one status to another.
fn may_move(user_id: Str, from: Status?, to: Status?, start: State = sample_state()) -> Bool {
  var before = copy start
  set_status(edit before, from)
  is_allowed_from(before, user_id, db => set_status(edit db, to))
}

test "only the seeker asks or withdraws, and only the host answers" {
  user_id = each("sam", "hana", "mal")
  expect may_move(user_id, none, :waiting) == (user_id == "sam")
  expect may_move(user_id, :waiting, :withdrawn) == (user_id == "sam")
  expect may_move(user_id, :waiting, :accepted) == (user_id == "hana")
  expect may_move(user_id, :waiting, :declined) == (user_id == "hana")
}

test "only a waiting request is accepted, and a declined one stays so" {
  expect not may_move("hana", none, each(Status.accepted, Status.declined))
  expect not may_move("hana", each(Status.withdrawn, Status.declined), :accepted)
  expect not may_move("sam", :declined, each(Status.waiting, Status.withdrawn))
}

test "a request makes just the moves that NOTES.md gives, whoever tries" {
  moves: [(Str, Status?, Status?)] = [
    ("sam", none, :waiting),
    ("sam", :waiting, :withdrawn),
    ("sam", :accepted, :withdrawn),
    ("sam", :withdrawn, :waiting),
    ("hana", :waiting, :accepted),
    ("hana", :waiting, :declined),
    ("hana", :accepted, :declined),
    ("hana", :withdrawn, :declined),
  ]

  user_id: Str = each("sam", "hana", "mal")
  statuses: [Status?] = [none, :waiting, :accepted, :declined, :withdrawn]
  for from in statuses {
    for to in statuses {
      expect may_move(user_id, from, to) == (from == to or moves.has((user_id, from, to)))
    }
  }
}

test "a request is removed by its host, along with its room" {
  var before = sample_state()
  set_status(edit before, each(Status.waiting, :accepted, :declined, :withdrawn))
  user_id = each("sam", "hana", "mal")
  is_let = is_allowed_from(before, user_id, db => {
    set_status(edit db, none)
    remove_attic(edit db)
  })

  expect is_let == (user_id == "hana")
}

test "only asking anew can change what a request says, or when it was asked" {
  var before = sample_state()
  set_status(edit before, :waiting)
  (user_id, status) =
    each(("hana", Status.accepted), ("hana", :declined), ("sam", :withdrawn), ("sam", :waiting))
  (message, asked_at) = each(("Goodbye", Moment.epoch()), ("Hello", Moment.epoch() + 1s))
  rewritten = Request { message, status, asked_at }
  expect not is_allowed_from(before, user_id, db => db.requests.put(("attic", "sam"), rewritten))
}

test "nobody asks about their own room, or one that's off the board" {
  var db = sample_state()
  match each("own", "unlisted", "disabled") {
    "own" => db.rooms.put("attic", room_of("sam"))
    "unlisted" => db.rooms.put("attic", Room { ..room_of("hana"), is_listed: false })
    else => db.disabled.put("hana", Moment.epoch())
  }

  expect not may_move("sam", none, :waiting, db) and not may_move("sam", :withdrawn, :waiting, db)
  expect may_move("sam", :waiting, :withdrawn, db)
}

test "a pairing that breaks either side's limit isn't invited, asked about or accepted" {
  (money, date) = (Limits { is_money_marked: true }, Limits { need_by: april_first })
  (excess, broken) = (each(0, 1), each("budget", "rent", "room by", "someone by"))
  later = april_first.plus_days(excess) else panic("it's within the calendar")
  var db = sample_state(), room = room_of("hana"), seeker = a_seeker()
  room.details.rent = seeker.introduction.budget + excess
  match broken {
    "budget" => seeker.limits = money
    "rent" => room.limits = money
    "room by" => {
      seeker.limits = date
      room.details.available_from = later
    }
    else => {
      room.limits = date
      seeker.introduction.move_in = later
    }
  }

  db.rooms.put("attic", room)
  db.seekers.put("sam", seeker)
  expect may_move("sam", none, :waiting, db) == (excess == 0)
  expect may_move("hana", :waiting, :accepted, db) == (excess == 0)
  expect is_allowed_from(db, "hana", it => it.invitations.put(("attic", "sam"), Moment.epoch()))
    == (excess == 0)
}

test "a request that's ruled out isn't made or accepted" {
  (cat_owner, allergic) = (lifestyle(has: [:cats]), lifestyle(refuses: [:cats]))
  (hanas, sams) = each((cat_owner, allergic), (allergic, cat_owner))
  var db = sample_state()
  db.rooms.put("attic", Room { ..room_of("hana"), lifestyle: hanas })
  db.seekers.put("sam", Seeker { ..a_seeker(), lifestyle: sams })
  expect not may_move("sam", none, :waiting, db) and not may_move("hana", :waiting, :accepted, db)
  expect may_move("sam", :waiting, :withdrawn, db) and may_move("hana", :waiting, :declined, db)
}
