// Requests, through the page.
import calls { Seen }
import test_tabs { BrowserTab, css }
import server/scenarios { becomes_true, checkpoint, wait }
import ./account { joined }
import ./cast {
  accept_first, ask_about, card_titles, change_profile, change_room, costs_on, decline_first,
  first_received, first_sent, has_received, lifestyle, list_room, mail_to, seeker, standings,
  withdraw_first,
}
import ./main { play }
import ./room_page
import ./hosting
import ./profile
import ./requests

with scenarios

test "a seeker compares answers and asks once, whatever the network does" with test_tabs {
  play(() => {
    hana = joined("Hana")
    list_room(hana, "Attic", has: [:cats, :dogs])
    tab = seeker("Sam", has: [:rare_guests]).open_tab("/")
    tab.click("Attic")
    expect tab.texts(css(".comparison strong"))
      == ["Cats, Dogs", "Nobody here smokes", "Guests most weeks", "Quiet by 10 pm"]
    expect tab.texts(css(".comparison span"))
      == ["You: Bringing no pets", "Same as you", "You: Hardly any guests", "Same as you"]

    tab.type("Your message", "Is Saturday good?")
    tab.set_network(each(:ok, :lost_request(1), :lost_reply(1)))
    tab.click("Send request")
    wait(45s)
    expect standings(tab) == ["Waiting"] and not tab.screen().contains("already asked")
    expect hana.send(Server.inbox.received()).map(it => it.message) == ["Is Saturday good?"]
    tab.click("Find a room")
    expect tab.is_visible("You've asked")
  })
}

test "a host accepts one seeker and declines another, while a third withdraws" with test_tabs {
  play(() => {
    hana = joined("Hana")
    attic = list_room(hana, "Attic")
    tab = hana.open_tab("/requests")
    expect tab.has_text(css(".empty"), "When you ask about a room")
    seekers = ["Sam", "Tia", "Uma"].map(name => seeker(name))
    for member in seekers {
      ask_about(member, attic)
      wait(2s)
    }

    expect tab.texts(css("nav .badge")) == ["3"] and tab.texts(css("h3")) == ["Uma", "Tia", "Sam"]
    tab.click("Accept Sam")
    tab.click("Accept and share")
    tab.click("Decline Tia")
    tab.click("Yes, decline")
    expect tab.texts(css("nav .badge")) == ["1"] and tab.texts(css("h3")) == ["Uma", "Sam", "Tia"]
    expect standings(tab) == ["Waiting", "Accepted", "Declined"]
    badges = seekers.flat_map(member => member.open_tab("/").texts(css(".standing .badge")))
    expect badges == ["Accepted", "Declined", "You've asked"]

    umas = seekers[2].open_tab("/requests")
    umas.click("Withdraw from Attic")
    umas.click("Yes, withdraw")
    expect becomes_true(5s, () => standings(tab) == ["Accepted", "Withdrawn", "Declined"])
    expect tab.count(css("nav .badge")) == 0
  })
}

test "both lists go by standing, and then have the newest first" with test_tabs {
  play(() => {
    (hana, sam) = (joined("Hana"), seeker("Sam"))
    for title in ["Attic", "Barn", "Cellar", "Den", "Eaves"] {
      id = if title == "Cellar" {
        list_room(hana, title, has: [:dogs])
      } else {
        list_room(hana, title)
      }

      ask_about(sam, id)
      wait(1s)
    }

    // These start out with the Eaves first, and the Attic last.
    (received, sent) = (hana.send(Server.inbox.received()), sam.send(Server.inbox.sent()))
    hana.send(Server.requests.accept(Seen.of(received[3])))
    hana.send(Server.requests.decline(Seen.of(received[1])))
    sam.send(Server.requests.withdraw(Seen.of(sent[0])))
    sam.send(Server.profile.set_dealbreaker(:dogs, true))

    (hanas, sams) = (hana.open_tab("/requests"), sam.open_tab("/requests"))
    expect card_titles(sams) == ["Attic", "Barn", "Cellar", "Eaves", "Den"]
    expect standings(sams) == ["Waiting", "Accepted", "Ruled out", "Withdrawn", "Declined"]
    expect hanas.texts(css(".requests .row > a")) == card_titles(sams)
    expect standings(hanas) == standings(sams) and hanas.texts(css("nav .badge")) == ["1"]
  })
}

test "an unlisted seeker is shown on their request, and nowhere else" with test_tabs {
  play(() => {
    (hana, sam) = (joined("Hana"), seeker("Sam"))
    attic = list_room(hana, "Attic")
    sams = sam.open_tab("/profile")
    sams.click("Let hosts find me before I've asked")
    sams.click("Save and see rooms")
    ask_about(sam, attic)

    tab = hana.open_tab("/requests")
    expect tab.is_visible("Sam is tidy.") and tab.is_visible("Up to $900")
    tab.click("Accept Sam")
    tab.click("Accept and share")
    expect tab.texts(css("address p")) == ["555-0101"]

    tab.click("Attic")
    expect tab.is_visible("Seekers who fit (0)") and tab.count(css(".breakdown")) == 0
    hana.send(Server.hosting.set_dealbreaker(attic, :weekly_guests, true))
    wait(5s)
    expect costs_on(tab) == ["Guests most weeks +0 seekers"] and tab.count(css(".breakdown")) == 0
  })
}

test "a host declines a withdrawn request, for good, and only for that room" with test_tabs {
  play(() => {
    (hana, sam, since) = (joined("Hana"), seeker("Sam"), checkpoint())
    (attic, loft) = (list_room(hana, "Attic"), list_room(hana, "Loft"))
    ask_about(sam, attic)
    withdraw_first(sam)
    tab = hana.open_tab("/requests")
    expect standings(tab) == ["Withdrawn"] and not tab.is_visible("Accept Sam")
    tab.click("Decline Sam")
    tab.click("Yes, decline")

    expect standings(tab) == ["Declined"] and not tab.is_visible("Decline Sam")
    expect standings(sam.open_tab("/requests")) == ["Declined"] and mail_to("Sam", since).is_empty()
    expect ask_about(sam, attic) fails e and e.message.contains("can't ask about this room again")
    expect decline_first(hana) fails e and e.message == "You've already declined this request."
    ask_about(sam, loft)
  })
}

test "nothing that a seeker does while the host is deciding stops a decline" with test_tabs {
  ending = each("Withdrawn", "Waiting", "Ruled out")
  play(() => {
    (hana, sam) = (joined("Hana"), seeker("Sam"))
    attic = list_room(hana, "Attic", refuses: [:cats])
    ask_about(sam, attic)
    tab = hana.open_tab("/requests")
    tab.click("Decline Sam")
    withdraw_first(sam)
    if ending != "Withdrawn" { sam.send(Server.requests.ask(attic, "Again")) }
    if ending == "Ruled out" {
      change_profile(sam, it => it.lifestyle = lifestyle(has: [:cats]))
    }

    wait(5s)
    expect standings(tab) == [ending]
    tab.click("Yes, decline")
    expect standings(tab) == ["Declined"]
  })
}

test "an acceptance that's overtaken by a new cat is refused, and both are told why"
    with test_tabs {
  play(() => {
    (hana, sam) = (joined("Hana"), seeker("Sam"))
    ask_about(sam, list_room(hana, "Attic", refuses: [:cats, :dogs]))
    tab = hana.open_tab("/requests")
    tab.click("Accept Sam")
    tab.set_network(:late_request(2s))
    tab.click("Accept and share")
    change_profile(sam, it => it.lifestyle = lifestyle(has: [:cats]))
    wait(5s)
    tab.set_network(:ok)
    expect tab.screen()
      .contains("You can't accept this, since your dealbreakers or theirs now rule it out.")
    expect tab.has_text(css(".alert"), "You've ruled out “Cats”, which Sam has answered")
    expect not tab.is_visible("Accept Sam") and tab.count(css("nav .badge")) == 0
    expect tab.count(css(".chips")) == 0
    sams = sam.open_tab("/requests")
    expect sams.has_text(css(".alert"), "one of Hana's dealbreakers now rules it out")
    expect sams.count(css("h3 a")) == 0

    change_profile(sam, it => it.lifestyle = lifestyle())
    expect becomes_true(10s, () => tab.is_visible("Accept Sam"))
  })
}

test "an acceptance reveals the address and both numbers, to those two, while it stands"
    with test_tabs {
  is_ended_by_host = each(true, false)
  play(() => {
    (hana, sam, tia) = (joined("Hana"), seeker("Sam"), seeker("Tia"))
    (attic, loft) = (list_room(hana, "Attic"), list_room(hana, "Loft"))
    change_room(hana, loft, room => room.address = "9 Birch Lane")
    ask_about(tia, attic)
    ask_about(sam, loft)
    wait(1s)
    ask_about(sam, attic)
    (hanas, sams, tias) =
      (hana.open_tab("/requests"), sam.open_tab("/requests"), tia.open_tab("/requests"))
    expect not has_received(hanas, ["555-"]) and not has_received(sams, ["Alder", "555-"])

    accept_first(hana)
    wait(5s)
    expect sams.texts(css("address p")) == ["14 Alder Road, Portland", "555-0199"]
    expect sams.attribute(css("address a"), "href") == "tel:5550199"
    expect hanas.texts(css("address p")) == ["555-0101"]
    expect not has_received(tias, ["Alder", "555-"]) and not has_received(sams, ["Birch"])

    if is_ended_by_host {
      hana.send(Server.requests.decline(Seen.of(hana.send(Server.inbox.received())[2])))
    } else {
      sam.send(Server.requests.withdraw(Seen.of(sam.send(Server.inbox.sent())[1])))
    }

    wait(5s)
    expect sams.count(css("address")) == 0 and hanas.count(css("address")) == 0
  })
}

test "an extension isn't dialed as part of a number" with test_tabs {
  play(() => {
    (hana, sam) = (joined("Hana"), seeker("Sam"))
    change_profile(sam, it => it.phone = "503-555-0142 ext. 12")
    ask_about(sam, list_room(hana, "Attic"))
    accept_first(hana)
    tab = hana.open_tab("/requests")
    expect tab.texts(css("address p")) == ["503-555-0142 ext. 12"]
    expect tab.count(css("address a")) == 0
  })
}

test "neither side can keep an acceptance from ending by editing what they wrote" with test_tabs {
  is_ended_by_host = each(true, false)
  play(() => {
    (hana, sam) = (joined("Hana"), seeker("Sam"))
    attic = list_room(hana, "Attic")
    ask_about(sam, attic)
    accept_first(hana)
    tab = (if is_ended_by_host { hana } else { sam }).open_tab("/requests")
    tab.click(if is_ended_by_host { "Decline Sam" } else { "Withdraw from Attic" })
    change_profile(sam, it => it.introduction.budget = 901)
    change_room(hana, attic, it => it.details.title = "Sunny attic")
    wait(5s)
    tab.click(if is_ended_by_host { "Yes, decline" } else { "Yes, withdraw" })
    expect first_sent(sam).address is none and first_received(hana).phone is none
  })
}

test "a link opens a room only while it's offered to the seeker, or they've a request for it" {
  play(() => {
    (hana, sam, tia) = (joined("Hana"), seeker("Sam"), seeker("Tia"))
    attic = list_room(hana, "Attic", refuses: [:cats])
    opening = Server.room_page.get(attic)
    expect seeker("Cat", has: [:cats]).send(opening) fails e and e.kind is :not_found
    ask_about(sam, attic)
    accept_first(hana)
    ask_about(tia, attic)

    hana.send(Server.hosting.set_listed(attic, false))
    expect seeker("Uma").send(opening) fails e and e.kind is :not_found
    expect tia.send(opening).room.id == attic

    hana.send(Server.hosting.set_dealbreaker(attic, :weekly_guests, true))
    expect tia.send(opening) fails e and e.kind is :not_found
    expect sam.send(opening).room.id == attic and first_sent(sam).standing is :accepted
  })
}
