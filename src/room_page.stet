// One room, as a seeker sees it.
import calls
import server/backend { User }
import ../share/questions { Answer }
import ./access
import ./board { ShownRoom }
import ./inbox { Sent }
import ./requests
import ./state { State }

// `refusal` says why they can't ask about it, if they can't.
pub data RoomPage { room: ShownRoom, my_answers: List<Answer>, request: Sent?, refusal: Text? }

export query get(user: User, db: State, id: Text) -> RoomPage {
  seeker = access.own_seeker(db, user)
    else fail calls.forbidden("Describe yourself first, to see whether this room fits you.")
  room = access.room_to_open(db, user, id)
    else fail calls.not_found("This room is off the board, or doesn't fit you both ways.")

  RoomPage {
    room: ShownRoom(db, user, id, room),
    my_answers: seeker.lifestyle.answers,
    request: inbox.find_sent(db, user, id),
    refusal: access.obstacle_to_asking(db, user, id).map(it => Text(requests.refusal_for(it))),
  }
}
