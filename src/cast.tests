// All that the features' scenes share: the people and rooms, their moves, and ways to read what
// they were shown. Accounts come from account.tests and people.tests.
import calls { Edit, Seen, Upload }
import test_tabs { BrowserTab, css }
import time
import server/scenarios { Checkpoint, TestClient, last_as_reply, wait }
import ../share/fields { MonthlyRent }
import ../share/questions { Answer, Lifestyle, with_answer }
import ./account { joined, signed_in }
import ./board
import ./hosting { Listing }
import ./inbox { Received, Sent }
import ./people
import ./photo_cleaning { telltale_jpeg }
import ./photos
import ./profile { Profile }
import ./rows { Contact, Introduction, RoomDetails }
import ./requests

// A month after a scene starts.
pub const april_first = time.Date { year: 2027, month: 4, day: 1 }

pub fn day(month: Int, number: Int) -> time.Date {
  time.Date.of(2027, month, number) else panic("there's no such day")
}

// ## Seekers

// No pets, no smoking, guests most weeks and quiet by ten, apart from what `has` says.
pub fn lifestyle(has: [Answer] = [], refuses: [Answer] = []) -> Lifestyle {
  var answers: List<Answer> = [:no_pets, :no_smoking, :weekly_guests, :quiet_by_ten]
  for answer in has { answers = with_answer(answers, answer) }
  Lifestyle { answers, dealbreakers: refuses }
}

pub fn introduction(name: Str) -> Introduction {
  Introduction { about: "{name} is tidy.", budget: 900, move_in: april_first }
}

pub fn describe(member: TestClient, name: Str, chosen: Lifestyle = lifestyle()) {
  profile = Profile { introduction: introduction(name), lifestyle: chosen, phone: "555-0101" }
  _ = member.send(Server.profile.save(Edit.of(none, some(profile))))
}

pub fn seeker(name: Str, has: [Answer] = [], refuses: [Answer] = []) -> TestClient {
  member = joined(name)
  describe(member, name, lifestyle(has, refuses))
  member
}

pub fn profile_of(member: TestClient) -> Profile {
  member.send(Server.profile.mine()) else panic("they have no profile")
}

pub fn change_profile(member: TestClient, change: fn(edit Profile)) {
  saved = profile_of(member)
  var changed = copy saved
  change(edit changed)
  _ = member.send(Server.profile.save(Edit.of(some(saved), some(changed))))
}

// ## Rooms

pub fn listing(
  title: Str,
  has: [Answer] = [],
  refuses: [Answer] = [],
  rent: MonthlyRent = 800,
  available_from: time.Date = april_first,
) -> Listing {
  details = RoomDetails {
    title,
    neighborhood: "Riverside",
    rent,
    available_from,
    description: "It has a big window.",
  }

  Listing {
    details,
    lifestyle: lifestyle(has, refuses),
    address: "14 Alder Road, Portland",
    phone: "555-0199",
  }
}

// Returns the room's id.
pub fn list_room(
  host: TestClient,
  title: Str,
  has: [Answer] = [],
  refuses: [Answer] = [],
) -> ignorable Text {
  host.send(Server.hosting.add(listing(title, has, refuses)))
}

pub fn change_room(host: TestClient, id: Str, change: fn(edit Listing)) {
  saved = host.send(Server.hosting.listing(id))
  var changed = copy saved
  change(edit changed)
  _ = host.send(Server.hosting.update(id, Edit.of(saved, changed)))
}

pub fn delete_room(host: TestClient, id: Str) {
  room =
    host.send(Server.hosting.mine()).first_where(it => it.id == id) else panic("it's not theirs")
  host.send(Server.hosting.delete(Seen.of(room)))
}

pub fn telltale_upload() -> Upload<8_000_000> {
  Upload<8_000_000> {
    client_file_name: "14 Alder Road.jpg",
    client_content_type: "image/jpeg",
    bytes: telltale_jpeg(),
  }
}

pub fn add_photo(host: TestClient, room_id: Str) {
  host.send(Server.photos.add(room_id, telltale_upload()))
}

// The id of a seeker who is on this room's board.
pub fn seeker_id(host: TestClient, room_id: Str, name: Str) -> Text {
  found = host.send(Server.board.seekers(room_id)).seekers.first_where(it => it.seeker.name == name)
  found?.seeker.id else panic("they don't fit that room")
}

// ## A host, her rooms and a seeker

// `ids` has the rooms' ids, by the titles that they were listed with.
pub data Town { hana: TestClient, sam: TestClient, ids: Map<Text, Text> }

// Hana lists these rooms in order. Sam has $900, and couldn't live with dogs.
pub fn Town.new(rooms: [Listing]) -> Town {
  (hana, sam) = (joined("Hana"), seeker("Sam", refuses: [:dogs]))
  var ids = Map<Text, Text>()
  for room in rooms {
    ids[room.details.title] = hana.send(Server.hosting.add(room))
  }

  Town { hana, sam, ids }
}

pub fn Town.id(self, title: Str) -> Text { @ids.get(title) else panic("there's no such room") }

// Sam has marked money, so he fits the first three, and one dealbreaker blocks each of the others.
pub fn five_room_town() -> Town {
  town = Town([
    listing("Attic", rent: 800),
    listing("Barn", rent: 850),
    listing("Cellar", rent: 700),
    listing("Den", rent: 1000),
    listing("Farm", has: [:dogs], rent: 700),
  ])

  town.sam.send(Server.profile.adjust(:money(true)))
  town
}

// ## Requests

pub fn ask_about(member: TestClient, room_id: Str) {
  member.send(Server.requests.ask(room_id, "May I see it?"))
}

pub fn first_sent(member: TestClient) -> Sent { copy member.send(Server.inbox.sent())[0] }
pub fn first_received(host: TestClient) -> Received { copy host.send(Server.inbox.received())[0] }

pub fn accept_first(host: TestClient) {
  host.send(Server.requests.accept(Seen.of(first_received(host))))
}

pub fn decline_first(host: TestClient) {
  host.send(Server.requests.decline(Seen.of(first_received(host))))
}

pub fn withdraw_first(member: TestClient) {
  member.send(Server.requests.withdraw(Seen.of(first_sent(member))))
}

// A new seeker, who has asked about the room and been accepted.
pub fn accepted_seeker(name: Str, host: TestClient, room_id: Str) -> TestClient {
  member = seeker(name)
  ask_about(member, room_id)
  accept_first(host)
  wait(10s)  // for the acceptance's mail to go
  member
}

// ## What staff do

pub fn account_id(staff: TestClient, name: Str) -> Text {
  found = staff.send(Server.people.list()).first_where(it => it.email == "{name}@example.com")
  found?.id else panic("they have no account")
}

// This signs them out, so use `signed_in` once they're enabled.
pub fn disable(name: Str) { set_disabled(name, true) }

pub fn enable(name: Str) { set_disabled(name, false) }

fn set_disabled(name: Str, is_disabled: Bool) {
  admin = signed_in("admin")
  admin.send(Server.people.set_disabled(account_id(admin, name), is_disabled))
}

// ## What someone was shown

pub fn card_titles(tab: BrowserTab) -> List<Text> { tab.texts(css(".cards h3")) }

pub fn costs_on(tab: BrowserTab) -> List<Text> {
  (names, counts) = (tab.texts(css(".costs .name")), tab.texts(css(".costs .count")))
  List.filled_by(names.size, i => "{names[i]} {counts[i]}")
}

pub fn standings(tab: BrowserTab) -> List<Text> { tab.texts(css(".badge.end")) }

pub fn has_received(tab: BrowserTab, secrets: [Str]) -> Bool {
  secrets.any(secret => tab.received_text().contains(secret))
}

pub fn mail_to(name: Str, since: Checkpoint) -> List<Text> {
  wait(10s)
  since.outgoing_calls("MAIL {name}@example.com").map(sent => copy last_as_reply([sent]).body)
}
