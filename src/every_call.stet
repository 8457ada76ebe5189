// Every read of rooms, seekers and requests, as a value, so that a proof can speak of them all. Add
// a case for each new query. Only proofs call this code.
import calls { CallError }
import error
import server/backend { User }
import server/backend_uploads { SavedFile }
import ./access
import ./account
import ./board { RoomBoard, SeekerBoard }
import ./hosting { Listing, OwnRoom }
import ./inbox { Received, Sent }
import ./profile { Profile }
import ./room_page { RoomPage }
import ./state { State }

pub type Read =
  | my_name
  | my_profile
  | my_rooms
  | listing(Text)
  | rooms
  | seekers(Text)
  | room_page(Text)
  | photo(room_id: Text, id: Text)
  | sent
  | received
  | waiting_count

pub type Reply =
  | refused(CallError)
  | failed(error.Error)
  | my_name(Text)
  | my_profile(Profile?)
  | my_rooms(List<OwnRoom>)
  | listing(Listing)
  | rooms(RoomBoard?)
  | seekers(SeekerBoard)
  | room_page(RoomPage)
  | photo(SavedFile?)
  | sent(List<Sent>)
  | received(List<Received>)
  | waiting_count(Int)

pub fn reply_to(user: User, db: State, asked: Read) -> Reply fails nothing {
  run_read(user, db, asked) catch failure {
    match failure {
      CallError(refusal) => :refused(refusal)
      error.Error(cause) => :failed(cause)
    }
  }
}

fn run_read(user: User, db: State, asked: Read) -> Reply {
  match asked {
    :my_name => :my_name(account.my_name(user, db))
    :my_profile => :my_profile(profile.mine(user, db))
    :my_rooms => :my_rooms(hosting.mine(user, db))
    :listing(id) => :listing(hosting.listing(user, db, id))
    :rooms => :rooms(board.rooms(user, db))
    :seekers(room_id) => :seekers(board.seekers(user, db, room_id))
    :room_page(id) => :room_page(room_page.get(user, db, id))
    :photo(room_id, id) => :photo(access.photo(db, user, room_id, id))
    :sent => :sent(inbox.sent(user, db))
    :received => :received(inbox.received(user, db))
    :waiting_count => :waiting_count(inbox.waiting_count(user, db))
  }
}
