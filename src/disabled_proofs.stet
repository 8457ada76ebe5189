// Proves that all that's left of a disabled member's requests is an acceptance that says so.
// request_proofs.stet shows that the other side can still end it. Nothing calls this code.
import server/backend { User }
import ./inbox
import ./state { State }

pub fn disabled_seeker_is_withheld(db: State, host: User, room_id: Text, seeker_id: Text) -> Bool {
  proved require db.disabled.row(seeker_id) is not none
  claim result

  shown = inbox.find_received(db, host, room_id, seeker_id) else return true
  shown.standing is :accepted and not shown.is_seeker_available and shown.seeker is none
}

pub fn disabled_host_is_withheld(db: State, seeker: User, room_id: Text) -> Bool {
  proved require db.rooms.row(room_id) is some(room) and db.disabled.row(room.host_id) is not none
  claim result

  shown = inbox.find_sent(db, seeker, room_id) else return true
  shown.standing is :accepted and not shown.is_host_available and not shown.may_open_room
}
