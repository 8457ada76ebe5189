// What becomes of a room's acceptances when its host changes the address.
import calls
import server/backend { Tx, User }
import ../share/fields { needs_address_choice }
import ./access
import ./news
import ./requests
import ./rows { Pairing, Request }
import ./state { State }

// What the host chose for the accepted seekers who were named to them.
pub data AddressChoice { named_ids: List<Text>, shows_address: Bool }

// Whether everyone who stands accepted for the room was named, apart from disabled seekers.
pub spec fn are_all_named(db: State, room_id: Str, choice: AddressChoice?) -> Bool {
  every id: Text {
    if db.requests.row((room_id, id))?.status == :accepted and db.disabled.row(id) is none {
      choice is some(made) and made.named_ids.has(id)
    }
  }
}

pub spec fn should_end(db: State, room_id: Str, choice: AddressChoice?, pairing: Pairing) -> Bool {
  pairing.0 == room_id
    and db.requests.row(pairing)?.status == :accepted
    and (db.disabled.row(pairing.1) is not none or choice?.shows_address == false)
}

// Whether a change declined the requests that it should, and left every other as it was.
pub spec fn ended_just(before: State, after: State, room_id: Str, choice: AddressChoice?) -> Bool {
  every pairing: Pairing {
    if should_end(before, room_id, choice, pairing)
        and before.requests.row(pairing) is some(request) {
      after.requests.row(pairing) == Request { ..request, status: :declined }
    } else {
      after.requests.row(pairing) == before.requests.row(pairing)
    }
  }
}

// Leaves accepted only those whom the host chose to show it. A disabled seeker isn't named to the
// host, so their acceptance ends whatever was chosen.
pub fn settle_acceptances(
  user: User,
  edit db: State,
  edit tx: Tx,
  room_id: Str,
  choice: AddressChoice?,
) {
  proved require db.is_host(user.id, room_id)
  claim succeeds == are_all_named(old db, room_id, choice)
  claim if fails refusal { identical(refusal, choice_needed()) }
  claim identical(db, State { ..old db, requests: db.requests })
  claim if succeeds { ended_just(old db, db, room_id, choice) }
  claim before news.tell(_, to, told, _) {
    should_end(old db, room_id, choice, (room_id, to)) and told is :declined
  }

  accepted = access.acceptances(db, user, room_id)
  named_ids = choice?.named_ids else []
  if accepted.any(((_, id)) => access.may_be_named(db, id) and not named_ids.has(id)) {
    fail choice_needed()
  }

  ended =
    accepted.filter(((_, id)) => not access.may_be_named(db, id) or choice?.shows_address != true)
  prove every pairing: Pairing {
    ended.has(pairing) == should_end(db, room_id, choice, pairing)
  }

  for done, (_, seeker_id) in ended {
    invariant every pairing: Pairing {
      if ended[..done].has(pairing) and (old db).requests.row(pairing) is some(request) {
        db.requests.row(pairing) == Request { ..request, status: :declined }
      } else {
        db.requests.row(pairing) == (old db).requests.row(pairing)
      }
    }

    requests.set_status(edit db, room_id, seeker_id, :declined)
    news.tell(edit tx, seeker_id, :declined, room_id)
  }
}

fn choice_needed() -> calls.CallError {
  calls.invalid("Choose who may see the new address.").with_code(needs_address_choice)
}
