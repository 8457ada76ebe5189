// A host can invite a seeker to ask. That reveals nothing, and the host still decides afterward.
import calls
import server/backend { Tx, User }
import ./access
import ./news
import ./state { State }

export mutation invite(user: User, edit db: State, edit tx: Tx, room_id: Text, seeker_id: Text) {
  claim before news.tell(_, to, told, _) { to == seeker_id and told is :invited }
  claim if (old db).hidden_rooms.row((room_id, seeker_id)) is not none {
    news.tell never called and identical(db.invitation_mails, (old db).invitation_mails)
  }

  if not access.own_room(db, user, room_id).is_listed {
    fail calls.invalid("Put the room back on the board before you invite anyone.")
  }

  if not access.matching_seekers(db, user, room_id).any(((id, _)) => id == seeker_id) {
    fail calls.invalid("They've left the board, or no longer fit this room.")
  }

  if access.received_request(db, user, room_id, seeker_id) is not none {
    fail calls.invalid("They've already asked about this room.")
  }

  if access.is_invited(db, user, room_id, seeker_id) { return }
  db.invitations.put((room_id, seeker_id), tx.now)
  if access.is_hidden_by(db, room_id, seeker_id) { return }

  // A host can make new rooms without end, so once for each room wouldn't limit the mail.
  if db.invitation_mails.get((user.id, seeker_id)) is some(last) and tx.now - last < 24h { return }
  db.invitation_mails.put((user.id, seeker_id), tx.now)
  news.tell(edit tx, seeker_id, :invited, room_id)
}
