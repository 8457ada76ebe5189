// A seeker hides rooms. panel.tests has the breakdown's line for them.
import calls { Seen }
import tasks
import test_tabs { BrowserTab, css }
import server/backend { fake_user }
import server/scenarios { TestClient, checkpoint, kill, start, wait }
import ./account { joined, signed_in }
import ./board { RoomBoard }
import ./cast {
  Town, accept_first, ask_about, card_titles, change_profile, change_room, costs_on, day,
  delete_room, disable, enable, five_room_town, list_room, listing, mail_to, seeker,
}
import ./hosting
import ./matching { Cost, Step }
import ./main { play }
import ./profile
import ./rows { Introduction, Limits, Room, RoomDetails, Seeker }

with scenarios

fn Town.hide(self, title: Str) { @sam.send(Server.hiding.hide(@id(title))) }

fn Town.set_listed(self, title: Str, is_listed: Bool) {
  @hana.send(Server.hosting.set_listed(@id(title), is_listed))
}

fn board_of(member: TestClient) -> RoomBoard {
  member.send(Server.board.rooms()) else panic("they have no profile")
}

fn expect_board(member: TestClient, titles: [Str], hidden_count: Int) {
  found = board_of(member)
  expect found.rooms.map(room => room.details.title).join(", ") == titles.join(", ")
  expect found.hidden_count == hidden_count
}

// ## What's saved

test "a room stays hidden through edits, a restart and a new device" {
  play(() => {
    town = five_room_town()
    town.hide("Barn")
    town.hide("Attic")
    town.sam.send(Server.hiding.unhide(town.id("Attic")))
    expect_board(town.sam, ["Cellar", "Attic"], 1)

    change_room(town.hana, town.id("Barn"), it => it.details.title = "Hayloft")
    change_room(town.hana, town.id("Barn"), it => it.details.rent = 825)
    town.set_listed("Barn", false)
    expect_board(town.sam, ["Cellar", "Attic"], 0)
    town.set_listed("Barn", true)
    change_profile(town.sam, it => it.introduction.about = "Sam bakes.")
    kill()
    start([])
    expect_board(signed_in("Sam"), ["Cellar", "Attic"], 1)
  })
}

test "unhiding all includes rooms that are off the board or don't fit, but nobody else's" {
  play(() => {
    (town, tess) = (five_room_town(), seeker("Tess"))
    for title in ["Attic", "Barn", "Cellar"] { town.hide(title) }
    tess.send(Server.hiding.hide(town.id("Barn")))
    tess.send(Server.hiding.unhide(town.id("Cellar")))
    town.set_listed("Attic", false)
    town.sam.send(Server.profile.adjust(:amount(900, 800)))
    expect_board(town.sam, [], 1)

    town.sam.send(Server.hiding.unhide_all())
    town.set_listed("Attic", true)
    town.sam.send(Server.profile.adjust(:amount(800, 900)))
    expect_board(town.sam, ["Cellar", "Barn", "Attic"], 0)
    expect_board(tess, ["Farm", "Den", "Cellar", "Attic"], 1)
  })
}

const refusal = "That room isn't on your board, so it wasn't hidden."

test "a room that isn't on the board is refused, unless it's hidden already" {
  play(() => {
    (town, ivo) = (five_room_town(), joined("Ivo"))
    town.hide("Barn")
    ask_about(town.sam, town.id("Cellar"))
    for title in ["Barn", "Cellar"] { town.set_listed(title, false) }
    town.hide("Barn")
    town.hide("Attic")
    delete_room(town.hana, town.id("Attic"))
    town.sam.send(Server.hiding.unhide(town.id("Attic")))
    for title in ["Attic", "Cellar", "Den", "Farm"] {
      expect town.hide(title) fails e and e.message == refusal
    }

    (shed, own) = (list_room(ivo, "Shed"), list_room(town.sam, "Sam's old room"))
    expect town.hana.send(Server.hiding.hide(shed)) fails e and e.message == refusal
    disable("Ivo")
    for id in [shed, own, "no such room"] {
      expect town.sam.send(Server.hiding.hide(id)) fails e and e.message == refusal
    }

    for title in ["Barn", "Cellar"] { town.set_listed(title, true) }
    expect_board(town.sam, ["Cellar"], 1)
  })
}

test "hides that arrive together, or with their room's deletion, lose nothing" {
  play(() => {
    town = five_room_town()
    titles: [Str] = ["Barn", "Barn", "Attic", "Cellar"]
    simulate(only: [], () => {
      statuses = tasks.map_index(5, i => {
        if i < 4 {
          return town.sam.post_call(Server.hiding.hide(town.id(titles[i]))).status()
        }

        delete_room(town.hana, town.id("Cellar"))
        200
      })

      expect statuses[..3] == [200, 200, 200] and statuses[3] is 200 | 400
      expect_board(town.sam, [], 2)
    })
  })
}

// ## Counts and steps

test "a hidden room that a dealbreaker then blocks is in no count or step" {
  play(() => {
    town = five_room_town()
    (hana, sam, before) = (town.hana, town.sam, board_of(town.sam).tally)
    for title in ["Attic", "Barn", "Cellar"] { town.hide(title) }
    expect board_of(sam).tally == before

    change_profile(sam, it => it.limits.need_by = day(5, 1))
    change_room(hana, town.id("Attic"), it => it.lifestyle = cast.lifestyle(has: [:dogs]))
    change_room(hana, town.id("Barn"), it => it.details.rent = 950)
    change_room(hana, town.id("Cellar"), it => it.details.available_from = day(5, 2))
    tally = board_of(sam).tally
    expect tally.total == 5 and tally.matches == 0 and tally.hidden_one_away == 3
    expect tally.costs == [
      Cost { dealbreaker: :answer(:dogs), count: 1 },
      Cost {
        dealbreaker: :money(900),
        count: 1,
        step: Step { change: :amount(900, 1000), count: 1 },
      },
      Cost { dealbreaker: :date(day(5, 1)), count: 0 },
    ]

    sam.send(Server.profile.adjust(:amount(900, 1000)))
    expect_board(sam, ["Den"], 1)
    sam.send(Server.profile.set_dealbreaker(:dogs, false))
    expect_board(sam, ["Farm", "Den"], 2)
  })
}

type Few = Int where 1 <= it <= 4

data Offer { rent: Few, start: Few, has_dogs: Bool, is_money_marked: Bool, is_hidden: Bool }

test "hiding a room on any board changes nothing in its panel" (offers: List<Offer>) {
  var db = State {}
  sam = fake_user("sam")
  db.seekers.put("sam", Seeker {
    introduction: Introduction { ..cast.introduction("Sam"), budget: 2 },
    lifestyle: cast.lifestyle(refuses: [:dogs]),
    limits: Limits { is_money_marked: true, need_by: day(5, 2) },
  })

  for i, offer in offers {
    details = RoomDetails {
      ..listing("Room").details,
      rent: offer.rent,
      available_from: day(5, offer.start),
    }

    lifestyle = if offer.has_dogs { cast.lifestyle(has: [:dogs]) } else { cast.lifestyle() }
    limits = Limits { is_money_marked: offer.is_money_marked }
    db.rooms.put("{i}", Room { host_id: "hana", details, lifestyle, limits })
    if offer.is_hidden { db.hidden_rooms.put(("{i}", "sam"), Moment.epoch()) }
  }

  before = board.rooms(sam, db) else panic("he has a profile")
  for room in before.rooms {
    hide(sam, Moment.epoch(), edit db, room.id)
    expect board.rooms(sam, db)?.tally == before.tally
  }
}

// ## Invitations and requests

test "an invitation to a hidden room is saved, and uses up no mail" with test_tabs {
  play(() => {
    (town, tess, since) = (five_room_town(), seeker("Tess"), checkpoint())
    seekers_for_barn = Server.board.seekers(town.id("Barn"))
    before = (board_of(tess), town.hana.send(seekers_for_barn))
    town.hide("Barn")
    expect_board(tess, ["Farm", "Den", "Cellar", "Barn", "Attic"], 0)
    expect (board_of(tess), town.hana.send(seekers_for_barn)) == before

    hanas = town.hana.open_tab("/hosting/{town.id("Barn")}")
    hanas.click("Invite Sam to ask")
    expect hanas.is_visible("Invited") and mail_to("Sam", since).is_empty()
    expect_board(town.sam, ["Cellar", "Attic"], 1)

    hanas.visit("/hosting/{town.id("Cellar")}")
    hanas.click("Invite Sam to ask")
    expect mail_to("Sam", since).size == 1

    town.sam.send(Server.hiding.unhide_all())
    sams = town.sam.open_tab("/?search=Barn")
    expect card_titles(sams) == ["Barn"]
    expect sams.texts(css(".standing .badge")) == ["Hana invited you"]
    expect mail_to("Sam", since).size == 1
  })
}

test "a request for a hidden room runs its course, and the room stays hidden" with test_tabs {
  is_hidden_first = each(false, true)
  play(() => {
    (town, since) = (five_room_town(), checkpoint())
    if is_hidden_first { town.hide("Attic") }
    ask_about(town.sam, town.id("Attic"))
    town.hide("Attic")
    (sams, hanas) = (town.sam.open_tab("/requests"), town.hana.open_tab("/requests"))
    expect sams.is_visible("Waiting") and hanas.is_visible("Waiting")
    sams.click("Attic")
    expect sams.texts(css("h1")) == ["Attic"] and not sams.screen().contains("14 Alder Road")

    accept_first(town.hana)
    expect mail_to("Sam", since).map(text => Text(text.lines()[0]))
      == ["Your request was accepted."]
    expect sams.screen().contains("14 Alder Road") and mail_to("Hana", since).size == 1
    expect_board(town.sam, ["Cellar", "Barn"], 1)
  })
}

// ## The board

fn speaks_of_hiding(tab: BrowserTab) -> Bool {
  tab.has_text(css("main"), "hidden") or tab.is_visible("Show them again")
}

test "one press hides a room and leaves the panel alone, and Undo puts it back" with test_tabs {
  play(() => {
    tab = five_room_town().sam.open_tab("/")
    expect card_titles(tab) == ["Cellar", "Barn", "Attic"] and not speaks_of_hiding(tab)
    panel = tab.texts(css("aside"))

    tab.click("Not for me: Barn")
    expect tab.address() == "/" and card_titles(tab) == ["Cellar", "Attic"]
    expect tab.is_visible("2 rooms fit you") and tab.is_visible("1 more is hidden")
    expect tab.texts(css("aside")) == panel and tab.is_visible("Of 5 rooms on the board:")
    expect tab.texts(css(".breakdown dd")) == ["3", "2", "0"]
    expect costs_on(tab) == ["Rent over my budget of $900 +1 room", "Dogs +1 room"]
    tab.type("Search", "Barn")
    expect card_titles(tab).is_empty() and tab.is_visible("1 more is hidden")

    tab.type("Search", "")
    tab.click("Undo")
    expect card_titles(tab) == ["Cellar", "Barn", "Attic"] and not speaks_of_hiding(tab)
  })
}

test "each Undo brings back just its own room" with test_tabs {
  play(() => {
    tab = five_room_town().sam.open_tab("/")
    for title in ["Barn", "Attic"] { tab.click("Not for me: {title}") }
    expect card_titles(tab) == ["Cellar"] and tab.is_visible("2 more are hidden")
    tab.press("f8")
    tab.press("enter")
    expect card_titles(tab) == ["Cellar", "Attic"] and tab.is_visible("1 more is hidden")
  })
}

test "a board with every room hidden says so, and can show them again" with test_tabs {
  play(() => {
    tab = five_room_town().sam.open_tab("/")
    for title in ["Barn", "Attic", "Cellar"] { tab.click("Not for me: {title}") }
    expect tab.is_visible("You've hidden every room that fits")
    expect tab.is_visible("3 more are hidden")
      and not tab.screen().contains("Nothing fits just now")
    tab.click("Show them again")
    expect card_titles(tab) == ["Cellar", "Barn", "Attic"] and not speaks_of_hiding(tab)
  })
}

test "a disabled host's room isn't counted as hidden until they're enabled" with test_tabs {
  play(() => {
    town = Town([listing("Attic"), listing("Barn")])
    town.hide("Barn")
    disable("Hana")
    tab = town.sam.open_tab("/")
    expect tab.is_visible("Nothing fits just now. New rooms appear here as they're listed.")
    expect not speaks_of_hiding(tab)

    enable("Hana")
    wait(5s)
    expect card_titles(tab) == ["Attic"] and tab.is_visible("1 more is hidden")
  })
}

test "an out-of-date card can hide a room again, but not one that has left" with test_tabs {
  play(() => {
    town = five_room_town()
    (first, second) = (town.sam.open_tab("/"), town.sam.open_tab("/"))
    second.set_network(:late_request(2s))
    second.click("Not for me: Barn")
    first.click("Not for me: Barn")
    second.set_network(:ok)
    wait(5s)
    for tab in [first, second] {
      expect tab.is_visible("1 more is hidden") and tab.is_visible("Undo")
      expect not tab.screen().contains(refusal)
    }

    delete_room(town.hana, town.id("Barn"))
    wait(15s)
    expect card_titles(first) == ["Cellar", "Attic"] and not speaks_of_hiding(first)

    first.set_network(:late_request(2s))
    first.click("Not for me: Cellar")
    town.set_listed("Cellar", false)
    first.set_network(:ok)
    wait(5s)
    expect first.screen().contains(refusal) and not first.is_visible("Undo")
    town.set_listed("Cellar", true)
    wait(5s)
    expect card_titles(first) == ["Cellar", "Attic"]
  })
}

test "a double click, or a lost reply, hides just one room and offers Undo" with test_tabs {
  play(() => {
    tab = five_room_town().sam.open_tab("/")
    tab.set_network(each(:ok, :lost_reply(1)))
    tab.double_click("Not for me: Barn")
    wait(5s)
    expect tab.address() == "/" and card_titles(tab) == ["Cellar", "Attic"]
    tab.click("Undo")
    expect card_titles(tab) == ["Cellar", "Barn", "Attic"]
  })
}

test "a host has no such button, on their rooms or on seekers" with test_tabs {
  play(() => {
    town = five_room_town()
    tab = town.hana.open_tab(each("/hosting", "/hosting/{town.id("Barn")}"))
    expect not card_titles(tab).is_empty() and not tab.screen().contains("Not for me")
  })
}
