// The people and rooms that scenes are played with.
import calls { Edit, Seen }
import time
import server/scenarios { TestClient }
import ../share/questions { Answer, Lifestyle, with_answer }
import ./account { joined }
import ./hosting { Listing }
import ./inbox { Received, Sent }
import ./profile { Profile }
import ./rows { Contact, Introduction, RoomDetails }
import ./requests

// A month after a scene starts.
pub const april_first = time.Date { year: 2027, month: 4, day: 1 }

pub fn day(month: Int, number: Int) -> time.Date {
  time.Date.of(2027, month, number) else panic("there's no such day")
}

// No pets, no smoking, guests most weeks and quiet by ten, apart from what `has` says.
pub fn lifestyle(has: [Answer] = [], refuses: [Answer] = []) -> Lifestyle {
  var answers: List<Answer> = [:no_pets, :no_smoking, :weekly_guests, :quiet_by_ten]
  for answer in has { answers = with_answer(answers, answer) }
  Lifestyle { answers, dealbreakers: refuses }
}

pub fn introduction(name: Str) -> Introduction {
  Introduction { about: "{name} is tidy.", budget: 900, move_in: april_first }
}

pub fn describe(member: TestClient, name: Str, chosen: Lifestyle = lifestyle()) {
  profile = Profile { introduction: introduction(name), lifestyle: chosen, phone: "555-0101" }
  _ = member.send(Server.profile.save(Edit.of(none, some(profile))))
}

pub fn seeker(name: Str, has: [Answer] = [], refuses: [Answer] = []) -> TestClient {
  member = joined(name)
  describe(member, name, lifestyle(has, refuses))
  member
}

pub fn profile_of(member: TestClient) -> Profile {
  member.send(Server.profile.mine()) else panic("they have no profile")
}

pub fn change_profile(member: TestClient, change: fn(edit Profile)) {
  saved = profile_of(member)
  var changed = copy saved
  change(edit changed)
  _ = member.send(Server.profile.save(Edit.of(some(saved), some(changed))))
}

pub fn listing(title: Str, has: [Answer] = [], refuses: [Answer] = []) -> Listing {
  details = RoomDetails {
    title,
    neighborhood: "Riverside",
    rent: 800,
    available_from: april_first,
    description: "It has a big window.",
  }

  Listing {
    details,
    lifestyle: lifestyle(has, refuses),
    address: "14 Alder Road, Portland",
    phone: "555-0199",
  }
}

// Returns the room's id.
pub fn list_room(
  host: TestClient,
  title: Str,
  has: [Answer] = [],
  refuses: [Answer] = [],
) -> ignorable Text {
  host.send(Server.hosting.add(listing(title, has, refuses)))
}

pub fn change_room(host: TestClient, id: Str, change: fn(edit Listing)) {
  saved = host.send(Server.hosting.listing(id))
  var changed = copy saved
  change(edit changed)
  _ = host.send(Server.hosting.update(id, Edit.of(saved, changed)))
}

pub fn ask_about(member: TestClient, room_id: Str) {
  member.send(Server.requests.ask(room_id, "May I see it?"))
}

pub fn first_sent(member: TestClient) -> Sent { copy member.send(Server.inbox.sent())[0] }
pub fn first_received(host: TestClient) -> Received { copy host.send(Server.inbox.received())[0] }

pub fn accept_first(host: TestClient) {
  host.send(Server.requests.accept(Seen.of(first_received(host))))
}

pub fn decline_first(host: TestClient) {
  host.send(Server.requests.decline(Seen.of(first_received(host))))
}

pub fn withdraw_first(member: TestClient) {
  member.send(Server.requests.withdraw(Seen.of(first_sent(member))))
}
