// A seeker can hide a room that isn't for them. That only tidies their own board.
import calls
import server/backend { Now, User }
import ./access
import ./state { State }

export mutation hide(user: User, now: Now, edit db: State, room_id: Text) {
  if access.has_hidden(db, user, room_id) { return }
  if not access.is_matching_room(db, user, room_id) {
    fail calls.invalid("That room isn't on your board, so it wasn't hidden.")
  }

  db.hidden_rooms.put((room_id, user.id), now)
}

export mutation unhide(user: User, edit db: State, room_id: Text) {
  db.hidden_rooms.remove((room_id, user.id))
}

export mutation unhide_all(user: User, edit db: State) {
  for pairing in access.hidden_pairings(db, user) { db.hidden_rooms.remove(pairing) }
}
