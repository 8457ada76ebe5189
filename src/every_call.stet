// Every read and write of rooms, seekers and requests, as a value, so that a proof can speak of
// them all. Add a case for each new export. Only proofs call this code.
import calls { CallError, Edit, Seen }
import error
import server/backend { Now, Tx, User }
import server/backend_uploads { SavedFile }
import server/private_rows
import ../share/fields { Description }
import ../share/questions { Answer }
import ./access
import ./account
import ./board { RoomBoard, SeekerBoard }
import ./hiding
import ./hosting { Listing, OwnRoom }
import ./inbox { Received, Sent }
import ./invitations
import ./limits { Adjustment }
import ./new_address { AddressChoice }
import ./photos { NewPhoto }
import ./profile { Profile }
import ./requests
import ./room_page { RoomPage }
import ./state { State }

pub type Reply =
  | refused(CallError)
  | failed(error.Error)
  | my_name(Text)
  | my_profile(Profile?)
  | my_rooms(List<OwnRoom>)
  | listing(Listing)
  | rooms(RoomBoard?)
  | seekers(SeekerBoard)
  | room_page(RoomPage)
  | photo(SavedFile?)
  | sent(List<Sent>)
  | received(List<Received>)
  | waiting_count(Int)
  | new_room(id: Text)
  | done

pub fn Reply.is_refusal(self) -> Bool { self is :refused(_) | :failed(_) }

// ## Reads

pub type Read =
  | my_name
  | my_profile
  | my_rooms
  | listing(Text)
  | rooms
  | seekers(Text)
  | room_page(Text)
  | photo(room_id: Text, id: Text)
  | sent
  | received
  | waiting_count

pub fn reply_to(user: User, db: State, asked: Read) -> Reply fails nothing {
  run_read(user, db, asked) catch failure {
    match failure {
      CallError(refusal) => :refused(refusal)
      error.Error(cause) => :failed(cause)
    }
  }
}

fn run_read(user: User, db: State, asked: Read) -> Reply {
  match asked {
    :my_name => :my_name(account.my_name(user, db))
    :my_profile => :my_profile(profile.mine(user, db))
    :my_rooms => :my_rooms(hosting.mine(user, db))
    :listing(id) => :listing(hosting.listing(user, db, id))
    :rooms => :rooms(board.rooms(user, db))
    :seekers(room_id) => :seekers(board.seekers(user, db, room_id))
    :room_page(id) => :room_page(room_page.get(user, db, id))
    :photo(room_id, id) => :photo(access.photo(db, user, room_id, id))
    :sent => :sent(inbox.sent(user, db))
    :received => :received(inbox.received(user, db))
    :waiting_count => :waiting_count(inbox.waiting_count(user, db))
  }
}

// ## Writes

// `add_photo` is the change that photos.add returns, since that mutation isn't given the State.
pub type Write =
  | save_profile(Edit<Profile?>)
  | set_my_dealbreaker(Answer, Bool)
  | adjust_profile(Adjustment)
  | hide(Now, room_id: Text)
  | unhide(room_id: Text)
  | unhide_all
  | add_room(Listing)
  | update_room(Text, Edit<Listing>, AddressChoice?)
  | set_room_dealbreaker(Text, Answer, Bool)
  | adjust_room(Text, Adjustment)
  | set_listed(Text, Bool)
  | delete_room(Seen<OwnRoom>)
  | add_photo(NewPhoto, SavedFile)
  | remove_photo(room_id: Text, id: Text)
  | invite(room_id: Text, seeker_id: Text)
  | ask(Text, Description)
  | withdraw(Seen<Sent>)
  | accept(Seen<Received>)
  | decline(Seen<Received>)

// privacy_proofs.stet has a proof for each of these.
pub type Group = profile | listing | upkeep | invitation | asking | withdrawal | answer

pub fn Write.group(self) -> Group {
  match self {
    :save_profile(_) | :set_my_dealbreaker(_, _) | :adjust_profile(_) => :profile
    :add_room(_) | :update_room(_, _, _) => :listing
    :invite(_, _) => :invitation
    :ask(_, _) => :asking
    :withdraw(_) => :withdrawal
    :accept(_) | :decline(_) => :answer
    else => :upkeep
  }
}

pub fn perform(user: User, edit db: State, edit tx: Tx, write: Write) -> Reply fails nothing {
  run_write(user, edit db, edit tx, write) catch failure {
    match failure {
      CallError(refusal) => :refused(refusal)
      error.Error(cause) => :failed(cause)
    }
  }
}

fn run_write(user: User, edit db: State, edit tx: Tx, write: Write) -> Reply {
  // Only these writes can read an address or a number, and each claims just what it saves.
  claim never uses private_rows.read_as except [
    hosting.add,
    hosting.update,
    profile.save,
    requests.ask,
    requests.withdraw,
    requests.accept,
    requests.decline,
  ]

  match write {
    :save_profile(change) => return :my_profile(profile.save(user, edit db, change))
    :set_my_dealbreaker(answer, is_marked) =>
      profile.set_dealbreaker(user, edit db, answer, is_marked)
    :adjust_profile(change) => profile.adjust(user, edit db, change)
    :hide(now, room_id) => hiding.hide(user, now, edit db, room_id)
    :unhide(room_id) => hiding.unhide(user, edit db, room_id)
    :unhide_all => hiding.unhide_all(user, edit db)
    :add_room(written) => return :new_room(hosting.add(user, edit db, edit tx, written))
    :update_room(id, change, choice) =>
      return :listing(hosting.update(user, edit db, edit tx, id, change, choice))
    :set_room_dealbreaker(id, answer, is_marked) =>
      hosting.set_dealbreaker(user, edit db, id, answer, is_marked)
    :adjust_room(id, change) => hosting.adjust(user, edit db, id, change)
    :set_listed(id, is_listed) => hosting.set_listed(user, edit db, id, is_listed)
    :delete_room(seen) => hosting.delete(user, edit db, seen)
    :add_photo(photo, file) => photo.save(user, edit db, edit tx, file)
    :remove_photo(room_id, id) => photos.remove(user, edit db, room_id, id)
    :invite(room_id, seeker_id) => invitations.invite(user, edit db, edit tx, room_id, seeker_id)
    :ask(room_id, message) => requests.ask(user, edit db, edit tx, room_id, message)
    :withdraw(seen) => requests.withdraw(user, edit db, seen)
    :accept(seen) => requests.accept(user, edit db, edit tx, seen)
    :decline(seen) => requests.decline(user, edit db, edit tx, seen)
  }

  :done
}
