// A seeker can hide a room that isn't for them. That only tidies their own board.
import calls
import server/backend { Now, User }
import ./access
import ./rows { Pairing }
import ./state { State }

spec fn changed_just(before: State, after: State, pairing: Pairing) -> Bool {
  identical(after, State { ..before, hidden_rooms: after.hidden_rooms })
    and after.hidden_rooms.differs_only_at(before.hidden_rooms, pairing)
}

export mutation hide(user: User, now: Now, edit db: State, room_id: Text) {
  spec is_on_board = (old db).rooms.row(room_id) is some(room)
    and room.is_listed
    and room.host_id != user.id
    and (old db).disabled.row(room.host_id) is none
    and (old db).fits(room_id, user.id)
  claim succeeds == (is_on_board or (old db).hidden_rooms.row((room_id, user.id)) is not none)
  claim succeeds == (db.hidden_rooms.row((room_id, user.id)) is not none)
  claim changed_just(old db, db, (room_id, user.id))

  if access.has_hidden(db, user, room_id) { return }
  if not access.is_matching_room(db, user, room_id) {
    fail calls.invalid("That room isn't on your board, so it wasn't hidden.")
  }

  db.hidden_rooms.put((room_id, user.id), now)
}

export mutation unhide(user: User, edit db: State, room_id: Text) {
  claim succeeds and db.hidden_rooms.row((room_id, user.id)) is none
  claim changed_just(old db, db, (room_id, user.id))

  db.hidden_rooms.remove((room_id, user.id))
}

export mutation unhide_all(user: User, edit db: State) {
  claim succeeds and identical(db, State { ..old db, hidden_rooms: db.hidden_rooms })
  claim every pairing: Pairing {
    db.hidden_rooms.row(pairing)
      == if pairing.1 == user.id { none } else { (old db).hidden_rooms.row(pairing) }
  }

  pairings = access.hidden_pairings(db, user)
  for done, pairing in pairings {
    invariant every other: Pairing {
      db.hidden_rooms.row(other)
        == if pairings[..done].has(other) { none } else { (old db).hidden_rooms.row(other) }
    }

    db.hidden_rooms.remove(pairing)
  }
}
