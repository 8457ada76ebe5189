// Proves that a hidden room stays off its seeker's board, as rule 12 in NOTES.md says.
// privacy_proofs.stet shows that nobody else can tell. Nothing calls this code.
import server/backend { Tx, User }
import ./board
import ./every_call { Write, perform }
import ./state { State }

// This returns whether the write was saved.
pub fn room_stays_hidden(
  edit db: State,
  edit tx: Tx,
  writer: User,
  write: Write,
  room_id: Text,
  seeker_id: Text,
) -> Bool {
  proved require db.hidden_rooms.row((room_id, seeker_id)) is not none
  claim if result and db.hidden_rooms.row((room_id, seeker_id)) is none {
    db.rooms.row(room_id) is none
      or (writer.id == seeker_id
        and (write is :unhide_all or (write is :unhide(id) and id == room_id)))
  }

  not perform(writer, edit db, edit tx, write).is_refusal()
}

pub fn hidden_room_is_not_shown(db: State, user: User, room_id: Text) -> Bool {
  proved require db.hidden_rooms.row((room_id, user.id)) is not none
  claim succeeds and result

  found = board.rooms(user, db) else return true
  not found.rooms.map(room => room.id).has(room_id)
}
