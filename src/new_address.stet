// What becomes of a room's acceptances when its host changes the address.
import calls
import server/backend { Tx, User }
import ../share/fields { needs_address_choice }
import ./access
import ./news
import ./requests
import ./state { State }

// What the host chose for the accepted seekers who were named to them.
pub data AddressChoice { named_ids: List<Text>, shows_address: Bool }

// Leaves accepted only those whom the host chose to show it. A disabled seeker is hidden from the
// host, so their acceptance ends whatever was chosen.
pub fn settle_acceptances(
  user: User,
  edit db: State,
  edit tx: Tx,
  room_id: Str,
  choice: AddressChoice?,
) {
  accepted = access.acceptances(db, user, room_id)
  named_ids = choice?.named_ids else []
  if accepted.any(((_, id)) => not db.disabled.has(id) and not named_ids.has(id)) {
    fail calls.invalid("Choose who may see the new address.").with_code(needs_address_choice)
  }

  ended = accepted.filter(((_, id)) => db.disabled.has(id) or choice?.shows_address != true)
  for (_, seeker_id) in ended {
    requests.set_status(edit db, room_id, seeker_id, :declined)
    news.tell(edit tx, seeker_id, :declined)
  }
}
