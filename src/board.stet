// Each side's view of the other. Nobody is sent anyone else's dealbreakers.
import server/backend { User }
import ../share/questions { Answer }
import ./access
import ./account { name_of }
import ./hosting { OwnRoom }
import ./matching { Tally, is_match }
import ./rows { Introduction, Room, RoomDetails, Seeker, Side, Status }
import ./state { State }

pub data ShownRoom {
  key id: Text,
  host_name: Text,
  details: RoomDetails,
  answers: List<Answer>,
  photo_ids: List<Text>,
  my_request: Status?,
  is_invited: Bool,
}

pub fn ShownRoom.new(db: State, user: User, id: Str, room: Room) -> ShownRoom {
  ShownRoom {
    id,
    host_name: name_of(db, room.host_id),
    details: room.details,
    answers: room.lifestyle.answers,
    photo_ids: access.photo_ids(db, user, id),
    my_request: access.sent_request(db, user, id)?.status,
    is_invited: access.is_invited(db, user, id, user.id),
  }
}

pub data ShownSeeker { key id: Text, name: Text, introduction: Introduction, answers: List<Answer> }

pub fn ShownSeeker.new(db: State, id: Str, seeker: Seeker) -> ShownSeeker {
  name = name_of(db, id)
  ShownSeeker { id, name, introduction: seeker.introduction, answers: seeker.lifestyle.answers }
}

// `hidden_count` is how many more would be in `rooms` if the user hadn't hidden them. With `rooms`,
// it makes up `tally.matches`.
pub data RoomBoard {
  my_answers: List<Answer>,
  rooms: List<ShownRoom>,
  hidden_count: Int,
  tally: Tally,
}

// The rooms that fit the user and that they haven't hidden, newest first. It's none until they've
// described themselves.
export query rooms(user: User, db: State) -> RoomBoard? {
  spec on_board = access.rooms_on_board(db, user.id)
  spec not_hidden = access.rooms_not_hidden(db, user.id)
  spec hidden = access.rooms_hidden(db, user.id)
  claim succeeds and (result is none) == (db.seekers.row(user.id) is none)
  claim if succeeds and result is some(sent) and db.seekers.row(user.id) is some(me) {
    fitting = not_hidden.filter(((_, room)) => is_match(me.side(), room.side()))
    sent.rooms.map(room => room.id) == fitting.reversed().map(((id, _)) => id)
  }

  claim if succeeds and result is some(sent) and db.seekers.row(user.id) is some(me) {
    sent.tally.is_right(
      me.side(),
      not_hidden.map(((_, room)) => room.side()),
      hidden.map(((_, room)) => room.side()),
    )
  }

  claim if succeeds and result is some(sent) and db.seekers.row(user.id) is some(me) {
    sent.tally.total == on_board.size
      and sent.tally.matches == on_board.count(((_, room)) => is_match(me.side(), room.side()))
  }

  claim if succeeds and result is some(sent) and db.seekers.row(user.id) is some(me) {
    sent.hidden_count == on_board.count(((id, room)) => {
      is_match(me.side(), room.side()) and db.hidden_rooms.row((id, user.id)) is not none
    })
  }

  claim if succeeds and result is some(sent) {
    sent.tally.matches == sent.rooms.size + sent.hidden_count
  }

  seeker = try access.own_seeker(db, user)
  matches = access.unhidden_matching_rooms(db, user)
  cards = matches.reversed().map(((id, found)) => ShownRoom(db, user, id, found))
  prove identical(matches, not_hidden.filter(((_, room)) => is_match(seeker.side(), room.side())))
  prove identical(cards.map(room => room.id), matches.reversed().map(((id, _)) => id))

  sides = access.room_sides(db, user)
  proof parts_add_up(db, user.id, seeker.side())
  RoomBoard {
    my_answers: seeker.lifestyle.answers,
    rooms: cards,
    hidden_count: matching.count_matches(seeker.side(), sides.hidden),
    tally: matching.tally(seeker.side(), sides.unhidden, sides.hidden),
  }
}

// Each room on the board is hidden or not, so the two parts add up to the totals.
proof fn parts_add_up(db: State, user_id: Str, mine: Side) {
  spec on_board = access.rooms_on_board(db, user_id)
  spec not_hidden = access.rooms_not_hidden(db, user_id)
  spec hidden = access.rooms_hidden(db, user_id)
  spec in_list = not_hidden.map(((_, room)) => room.side()).count(theirs => is_match(mine, theirs))
  spec left_out = hidden.map(((_, room)) => room.side()).count(theirs => is_match(mine, theirs))
  claim in_list == not_hidden.filter(((_, room)) => is_match(mine, room.side())).size
  claim left_out == on_board.count(((id, room)) => {
    is_match(mine, room.side()) and db.hidden_rooms.row((id, user_id)) is not none
  })

  claim not_hidden.size + hidden.size == on_board.size
  claim in_list + left_out == on_board.count(((_, room)) => is_match(mine, room.side()))
}

// A seeker who fits a room, and how things stand between them.
pub data Candidate { seeker: ShownSeeker, has_asked: Bool, is_invited: Bool }

pub data SeekerBoard { room: OwnRoom, seekers: List<Candidate>, tally: Tally }

// The seekers who fit one of the user's rooms, with those who move soonest first.
export query seekers(user: User, db: State, room_id: Text) -> SeekerBoard {
  spec on_board = access.seekers_on_board(db, user.id)
  claim succeeds == (db.rooms.row(room_id)?.host_id == user.id)
  claim if succeeds and db.rooms.row(room_id) is some(mine) {
    fitting = on_board.filter(((_, seeker)) => is_match(mine.side(), seeker.side()))
    is_permutation(result.seekers.map(it => it.seeker.id), fitting.map(((id, _)) => id))
  }

  claim if succeeds and db.rooms.row(room_id) is some(mine) {
    result.tally.is_right(mine.side(), on_board.map(((_, seeker)) => seeker.side()), [])
  }

  claim if succeeds { result.tally.matches == result.seekers.size }

  room = access.own_room(db, user, room_id)
  matches = access.matching_seekers(db, user, room_id)
  candidates = matches.map(((id, found)) => Candidate {
    seeker: ShownSeeker(db, id, found),
    has_asked: access.received_request(db, user, room_id, id) is not none,
    is_invited: access.is_invited(db, user, room_id, id),
  })

  spec unsorted = candidates
  prove identical(unsorted.map(it => it.seeker.id), matches.map(((id, _)) => id))
  soonest_first = candidates.sorted_by(it => (it.seeker.introduction.move_in, it.seeker.name[..]))
  proof permutation_map(soonest_first, unsorted, it => it.seeker.id)
  SeekerBoard {
    room: OwnRoom(db, user, room_id, room),
    seekers: soonest_first,
    tally: matching.tally(room.side(), access.seeker_sides(db, user)),
  }
}
