// The limits on money and dates: setting them, what they block, and their Drops and steps.
import calls { Seen }
import tasks
import test_tabs { BrowserTab, css }
import server/scenarios { TestClient, checkpoint, kill, start, wait }
import ./account { joined, signed_in }
import ./board
import ./invitations
import ./requests
import ./room_page
import ./cast {
  Town, accept_first, add_photo, ask_about, card_titles, change_profile, change_room, costs_on, day,
  first_received, list_room, listing, mail_to, profile_of, seeker, seeker_id, standings,
}
import ./hosting { Listing }
import ./main { play }
import ./profile

with scenarios

// ## Setting them

test "a seeker sets and clears their limits on their form" with test_tabs {
  play(() => {
    sam = seeker("Sam")
    tab = sam.open_tab("/profile")
    expect not tab.is_checked("Rent over my budget") and tab.value("Need a room by") == ""
    tab.click("Rent over my budget")
    tab.type("Need a room by", "2027-03-31")
    tab.click("Save and see rooms")
    expect tab.texts(css(".field-error")) == ["Your need-by date can't be before “Moving from”."]
    expect profile_of(sam).limits == Limits {}

    tab.type("Need a room by", "2027-04-01")
    tab.click("Save and see rooms")
    expect profile_of(sam).limits == Limits { is_money_marked: true, need_by: day(4, 1) }

    tab.click("Edit your profile")
    tab.click("Rent over my budget")
    tab.type("Need a room by", "")
    tab.click("Save and see rooms")
    expect profile_of(sam).limits == Limits {}
  })
}

test "a host sets each room's limits on its form" with test_tabs {
  play(() => {
    hana = joined("Hana")
    (attic, loft) = (list_room(hana, "Attic"), list_room(hana, "Loft"))
    tab = hana.open_tab("/hosting/{attic}/edit")
    tab.click("Budget under the rent")
    tab.type("Need someone by", "2027-03-31")
    tab.click("Save")
    expect tab.texts(css(".field-error")) == ["Your need-by date can't be before “Available from”."]

    tab.type("Need someone by", "2027-05-10")
    tab.click("Save")
    expect hana.send(Server.hosting.listing(attic)).limits
      == Limits { is_money_marked: true, need_by: day(5, 10) }
    expect hana.send(Server.hosting.listing(loft)).limits == Limits {}
  })
}

test "a need-by date can't be overtaken by its writer's own, or start out before it" {
  play(() => {
    (hana, sam) = (joined("Hana"), seeker("Sam"))
    written = Listing { ..listing("Attic"), limits: Limits { need_by: day(3, 31) } }
    expect hana.send(Server.hosting.add(written)) fails e and e.message.contains("Available from")

    attic =
      hana.send(Server.hosting.add(Listing { ..written, limits: Limits { need_by: day(5, 1) } }))
    expect change_room(hana, attic, it => it.details.available_from = day(5, 2)) fails e
      and e.message.contains("Available from")

    change_profile(sam, it => it.limits.need_by = day(5, 1))
    expect change_profile(sam, it => it.introduction.move_in = day(5, 2)) fails e
      and e.message.contains("Moving from")
  })
}

// ## What they block

// Hana's eight rooms, and Sam, who has $800 and couldn't live with dogs.
fn town_without_limits() -> Town {
  town = Town([
    listing("Attic", rent: 800, available_from: day(5, 1)),
    listing("Barn", rent: 850),
    listing("Cellar", rent: 850, available_from: day(4, 15)),
    listing("Den", rent: 1000),
    listing("Eaves", rent: 700, available_from: day(5, 2)),
    listing("Farm", has: [:dogs], rent: 700),
    listing("Garret", rent: 820, available_from: day(6, 1)),
    listing("Hut", has: [:dogs], rent: 810),
  ])

  change_profile(town.sam, it => it.introduction.budget = 800)
  town
}

// Sam has marked money, and needs a room by May 1.
fn town_with_limits() -> Town {
  town = town_without_limits()
  change_profile(town.sam, it => it.limits = Limits { is_money_marked: true, need_by: day(5, 1) })
  town
}

fn shown(tab: BrowserTab) -> List<Text> { card_titles(tab).sorted() }

fn steps_on(tab: BrowserTab) -> List<Text> { tab.texts(css(".costs .step")) }

fn expect_just_the_attic(tab: BrowserTab) {
  expect shown(tab) == ["Attic"]
  expect costs_on(tab) == [
    "Rent over my budget of $800 +3 rooms",
    "Need a room by May 1, 2027 +1 room",
    "Dogs +1 room",
  ]

  expect steps_on(tab)
    == ["Raise your budget to $850: +2 rooms", "Move your date to May 2, 2027: +1 room"]
  expect tab.texts(css(".costliest .name")) == ["Rent over my budget of $800"]
  expect tab.is_visible("Of 8 rooms on the board:")
    and tab.texts(css(".breakdown dd")) == ["1", "5", "2"]
}

test "without limits, rent and dates decide nothing" with test_tabs {
  play(() => {
    tab = town_without_limits().sam.open_tab("/")
    expect shown(tab) == ["Attic", "Barn", "Cellar", "Den", "Eaves", "Garret"]
    expect costs_on(tab) == ["Dogs +2 rooms"] and steps_on(tab).is_empty()
  })
}

test "a seeker's limits apply to both sides' boards, and each has its count" with test_tabs {
  play(() => {
    Town { hana, sam, ids } = town_with_limits()
    expect_just_the_attic(sam.open_tab("/"))
    for title, id in ids {
      expect hana.send(Server.board.seekers(id)).seekers.size
        == if title == "Attic" { 1 } else { 0 }
    }
  })
}

test "a host's date keeps a later seeker from the room, and nobody is sent it" with test_tabs {
  play(() => {
    town = town_with_limits()
    (hana, attic, uma) = (town.hana, town.id("Attic"), seeker("Uma"))
    change_profile(seeker("Tess"), it => it.introduction.move_in = day(5, 10))
    change_profile(uma, it => it.introduction.move_in = day(5, 20))
    add_photo(hana, attic)
    before = hana.send(Server.board.seekers(attic))
    (uma_id, photo) = (seeker_id(hana, attic, "Uma"), "/photos/{attic}/{before.room.photo_ids[0]}")
    expect uma.get(photo).status() == 200

    expect change_room(hana, attic, it => it.limits.need_by = day(4, 30)) fails e
      and e.message.contains("Available from")
    change_room(hana, attic, it => it.limits.need_by = day(5, 10))
    hanas = hana.open_tab("/hosting/{attic}")
    expect shown(hanas) == ["Sam", "Tess"]
    expect costs_on(hanas) == ["Need someone by May 10, 2027 +1 seeker"]
    expect steps_on(hanas) == ["Move your date to May 20, 2027: +1 seeker"]

    expect not shown(uma.open_tab("/")).has("Attic") and uma.get(photo).status() == 404
    expect uma.send(Server.room_page.get(attic)) fails e and e.kind is :not_found
    expect ask_about(uma, attic) fails e and e.message.contains("rule this room out")
    expect hana.send(Server.invitations.invite(attic, uma_id)) fails e
      and e.message.contains("no longer fit")

    ask_about(town.sam, attic)
    for member in [town.sam, uma] {
      tab = member.open_tab("/")
      for path in ["/rooms/{attic}", "/requests", "/profile"] { tab.visit(path) }
      expect tab.received_text().contains("2027-04-01")
      expect not tab.received_text().contains("2027-05-10")
    }
  })
}

fn warning_for(member: TestClient) -> List<Text> {
  tab = member.open_tab("/requests")
  expect standings(tab) == ["Ruled out"]
  tab.texts(css(".alert"))
}

test "a higher rent rules a waiting request out, but an acceptance outlasts it" with test_tabs {
  play(() => {
    town = town_with_limits()
    (hana, sam, attic) = (town.hana, town.sam, town.id("Attic"))
    ask_about(sam, attic)
    earlier_card = Seen.of(first_received(hana))
    sam.send(Server.profile.set_dealbreaker(:weekly_guests, true))
    (for_an_answer, warning) = (first_received(hana), warning_for(hana))
    sam.send(Server.profile.set_dealbreaker(:weekly_guests, false))

    change_room(hana, attic, it => it.details.rent = 801)
    expect warning_for(sam) == ["The rent is over your budget of $800. So this can't be accepted."]
    expect first_received(hana) == for_an_answer and warning_for(hana) == warning
    expect warning == ["This can't be accepted, since one of Sam's dealbreakers now rules it out."]
    expect accept_first(hana) fails e and e.message.contains("rule it out")
    expect hana.send(Server.requests.accept(earlier_card)) fails e
      and e.message.contains("rule it out")

    change_room(hana, attic, it => it.details.rent = 800)
    accept_first(hana)
    change_room(hana, attic, it => it.details.rent = 900)
    tab = sam.open_tab("/rooms/{attic}")
    expect tab.is_visible("Accepted") and tab.has_text(css("address"), "14 Alder Road, Portland")
  })
}

test "each side is told all of their own dealbreakers that are in the way" with test_tabs {
  play(() => {
    town = town_with_limits()
    (hana, sam, attic) = (town.hana, town.sam, town.id("Attic"))
    ask_about(sam, attic)
    change_room(hana, attic, room => {
      room.details.rent = 900
      room.details.available_from = day(5, 2)
      room.lifestyle = cast.lifestyle(has: [:dogs])
      room.limits.is_money_marked = true
    })

    expect warning_for(sam) == [
      "You've ruled out “Dogs”, which Hana has answered. The rent is over your budget of $800. "
        + "You need a room by May 1, 2027, and this one is available later. So this can't be accepted.",
    ]

    change_room(hana, attic, it => it.limits.need_by = day(5, 2))
    change_profile(sam, profile => {
      profile.introduction.move_in = day(5, 3)
      profile.limits = Limits {}
    })

    expect warning_for(hana) == [
      "Sam's budget is under your rent of $900. "
        + "You need someone by May 2, 2027, and Sam is moving later. So this can't be accepted.",
    ]
  })
}

test "a date that has passed says so, changes no board, and can still be saved" with test_tabs {
  set_time_limit(120s)
  play(() => {
    _ = town_with_limits()
    kill()          // Time passes faster with the server down.
    wait(24h * 61)  // It's now May 1, and his first session has ended.
    start([])
    sam = signed_in("Sam")
    tab = sam.open_tab("/")
    expect tab.count(css(".passed")) == 0
    wait(48h)
    expect_just_the_attic(tab)
    expect tab.texts(css(".costs .passed")) == ["May 1, 2027 has passed."]

    tab.click("Edit your profile")
    expect tab.is_visible("May 1, 2027 has passed.")
    tab.type("About you", "Still looking.")
    tab.click("Save and see rooms")
    saved = profile_of(sam)
    expect saved.introduction.about == "Still looking." and saved.limits.need_by == day(5, 1)
  })
}

// ## Drop and Undo

test "a seeker drops either limit, and Undo brings it back" with test_tabs {
  play(() => {
    sam = town_with_limits().sam
    (tab, before) = (sam.open_tab("/"), profile_of(sam))
    tab.click("Drop Need a room by May 1, 2027")
    expect shown(tab) == ["Attic", "Eaves"]
    expect costs_on(tab) == ["Rent over my budget of $800 +4 rooms", "Dogs +1 room"]
    expect steps_on(tab) == ["Raise your budget to $820: +1 room"]
    tab.click("Undo")
    expect_just_the_attic(tab)

    tab.click("Drop Rent over my budget of $800")
    expect shown(tab) == ["Attic", "Barn", "Cellar", "Den"]
    tab.click("Undo")
    expect profile_of(sam) == before
  })
}

test "a host drops either limit, and Undo brings it back" with test_tabs {
  play(() => {
    hana = joined("Hana")
    attic = list_room(hana, "Attic")
    change_room(hana, attic, it => it.limits = Limits { is_money_marked: true, need_by: day(4, 1) })
    change_profile(seeker("Sam"), it => it.introduction.budget = 799)
    change_profile(seeker("Tess"), it => it.introduction.move_in = day(4, 2))
    (tab, before) = (hana.open_tab("/hosting/{attic}"), hana.send(Server.hosting.listing(attic)))
    expect shown(tab).is_empty() and tab.count(css(".costliest")) == 2
    tab.click("Drop Budget under the rent of $800")
    expect shown(tab) == ["Sam"]
    tab.click("Undo")
    tab.click("Drop Need someone by Apr 1, 2027")
    expect shown(tab) == ["Tess"]
    tab.click("Undo")
    expect hana.send(Server.hosting.listing(attic)) == before
  })
}

test "a dropped date doesn't come back over a newer one, or before a newer start" with test_tabs {
  is_new_date = each(true, false)
  play(() => {
    sam = town_with_limits().sam
    tab = sam.open_tab("/")
    tab.click("Drop Need a room by May 1, 2027")
    change_profile(sam, it => {
      if is_new_date { it.limits.need_by = day(6, 1) } else { it.introduction.move_in = day(6, 1) }
    })

    edited = profile_of(sam)
    tab.click("Undo")
    refusal = if is_new_date {
      "has changed in the meantime"
    } else {
      "can't be before “Moving from”"
    }

    expect tab.screen().contains("Your need-by date {refusal}") and profile_of(sam) == edited
  })
}

test "an out-of-date screen can't drop a date that it doesn't show" {
  play(() => {
    sam = town_with_limits().sam
    expect sam.send(Server.profile.adjust(:need_by(day(4, 20), none))) fails e
      and e.message.contains("has changed")
    expect profile_of(sam).limits.need_by == day(5, 1)
  })
}

test "Drop offers Undo even if its row has gone before the reply comes" with test_tabs {
  play(() => {
    tab = town_with_limits().sam.open_tab("/")
    tab.set_network(:lost_reply(1))
    tab.click("Drop Need a room by May 1, 2027")
    wait(5s)
    expect shown(tab) == ["Attic", "Eaves"]
    tab.click("Undo")
    expect_just_the_attic(tab)
  })
}

// ## Steps

test "a step saves just its figure, and Undo takes it back" with test_tabs {
  play(() => {
    sam = town_with_limits().sam
    (tab, before) = (sam.open_tab("/"), profile_of(sam))
    tab.click("Raise your budget to $850: +2 rooms")
    expect shown(tab) == ["Attic", "Barn", "Cellar"] and tab.is_visible("Your budget is now $850.")
    expect costs_on(tab) == [
      "Need a room by May 1, 2027 +2 rooms",
      "Dogs +2 rooms",
      "Rent over my budget of $850 +1 room",
    ]
    expect tab.texts(css(".costliest .name")) == ["Need a room by May 1, 2027", "Dogs"]
    expect steps_on(tab)[1] == "Raise your budget to $1,000: +1 room"
    var expected = copy before
    expected.introduction.budget = 850
    expect profile_of(sam) == expected
    tab.click("Undo")
    expect_just_the_attic(tab)

    tab.click("Move your date to May 2, 2027: +1 room")
    expect shown(tab) == ["Attic", "Eaves"]
    tab.click("Undo")
    expect profile_of(sam) == before
  })
}

test "a step can satisfy both sides' money limits, which no count includes" with test_tabs {
  play(() => {
    (town, since) = (town_with_limits(), checkpoint())
    (hana, barn) = (town.hana, town.id("Barn"))
    for title in ["Barn", "Cellar", "Den"] {
      change_room(hana, town.id(title), it => it.limits.is_money_marked = true)
    }

    sams = town.sam.open_tab("/")
    expect costs_on(sams)[2] == "Rent over my budget of $800 +0 rooms"
    expect steps_on(sams)[1] == "Raise your budget to $850: +2 rooms"
    expect sams.texts(css(".costliest .name")) == ["Need a room by May 1, 2027", "Dogs"]

    hanas = hana.open_tab("/hosting/{barn}")
    expect shown(hanas).is_empty() and hanas.count(css(".costliest")) == 0
    expect costs_on(hanas) == ["Budget under the rent of $850 +0 seekers"]
    var expected = hana.send(Server.hosting.listing(barn))
    hanas.click("Lower the rent to $800: +1 seeker")
    expected.details.rent = 800
    expect shown(hanas) == ["Sam"] and hana.send(Server.hosting.listing(barn)) == expected
    expect mail_to("Sam", since).is_empty() and mail_to("Hana", since).is_empty()
    expect shown(sams) == ["Attic", "Barn"]

    change_room(hana, town.id("Hut"), it => it.limits.is_money_marked = true)
    hanas.visit("/hosting/{town.id("Hut")}")
    expect costs_on(hanas) == ["Budget under the rent of $810 +0 seekers"]
    expect steps_on(hanas).is_empty()
  })
}

test "neither a step nor its Undo overwrites a budget from another tab" with test_tabs {
  is_undo = each(false, true)
  play(() => {
    sam = town_with_limits().sam
    tab = sam.open_tab("/")
    if not is_undo { tab.set_network(:late_request(2s)) }
    tab.click("Raise your budget to $850: +2 rooms")
    change_profile(sam, it => it.introduction.budget = 1000)
    if is_undo { tab.click("Undo") }
    wait(5s)
    expect tab.screen()
      .contains("Your budget has changed in the meantime, so it was left as it is.")
    expect profile_of(sam).introduction.budget == 1000 and not tab.is_visible("Undo")
  })
}

test "a host's step is refused if its own figure has changed, and only then" {
  play(() => {
    hana = joined("Hana")
    attic = list_room(hana, "Attic")
    change_room(hana, attic, it => it.limits.need_by = day(5, 1))
    expect hana.send(Server.hosting.adjust(attic, :amount(850, 700))) fails e
      and e.message.contains("Your rent has changed")
    expect hana.send(Server.hosting.adjust(attic, :need_by(day(4, 20), day(6, 1)))) fails e
      and e.message.contains("Your need-by date has changed")

    change_room(hana, attic, it => it.details.title = "Loft")
    hana.send(Server.hosting.adjust(attic, :amount(800, 700)))
    hana.send(Server.hosting.adjust(attic, :need_by(day(5, 1), day(6, 1))))
    saved = hana.send(Server.hosting.listing(attic))
    expect saved.details.title == "Loft" and saved.details.rent == 700
    expect saved.limits == Limits { need_by: day(6, 1) }
  })
}

test "a double click, or a lost reply, takes just one step" with test_tabs {
  play(() => {
    sam = town_with_limits().sam
    tab = sam.open_tab("/")
    tab.set_network(each(:ok, :lost_reply(1)))
    tab.double_click("Raise your budget to $850: +2 rooms")
    wait(5s)
    expect profile_of(sam).introduction.budget == 850 and tab.is_visible("Undo")
  })
}

test "of two steps from the same figure at the same moment, just one is saved" {
  play(() => {
    sam = seeker("Sam")
    simulate(only: [], () => {
      worked = tasks.map_index(2, i => {
        sam.post_call(Server.profile.adjust(:amount(900, 950 + i))).status() == 200
      })

      expect worked[0] != worked[1]
      expect profile_of(sam).introduction.budget == if worked[0] { 950 } else { 951 }
    })
  })
}
