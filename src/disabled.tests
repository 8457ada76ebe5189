// What's left of a member whom staff have disabled. new_address.tests has their part in a move.
import calls { Seen }
import test_tabs { BrowserTab, css }
import server/scenarios { TestClient, checkpoint, wait }
import ./account { joined, signed_in }
import ./board
import ./cast {
  accepted_seeker, ask_about, change_profile, disable, enable, first_received, first_sent,
  has_received, list_room, mail_to, seeker, standings,
}
import ./inbox
import ./main { play }
import ./requests
import ./room_page

with scenarios

// ## The board

test "a disabled member is off the board and out of the counts until they're enabled" {
  play(() => {
    (hana, mal) = (seeker("hana"), seeker("mal"))
    (attic, scam) = (list_room(hana, "Attic"), list_room(mal, "Too good to be true"))
    ask_about(mal, attic)
    acceptance = Server.requests.accept(Seen.of(first_received(hana)))

    disable("mal")
    expect hana.send(Server.board.rooms()) is some(found)
      and found.rooms.is_empty()
      and found.tally.total == 0
    expect hana.send(Server.board.seekers(attic)).tally.total == 0
    expect hana.send(Server.room_page.get(scam)) fails e and e.kind is :not_found
    expect ask_about(hana, scam) fails e and e.message.contains("no longer on the board")
    expect hana.send(Server.inbox.received()).is_empty()
    expect hana.send(acceptance) fails e and e.kind is :not_found

    enable("mal")
    hana.send(acceptance)
  })
}

// ## Acceptances

const unavailable = "This member isn't available just now"

test "a seeker withdraws while the host is disabled, and what's left alone comes back"
    with test_tabs {
  play(() => {
    hana = joined("Hana")
    (attic, barn) = (list_room(hana, "Attic"), list_room(hana, "Barn"))
    (sam, tess) = (accepted_seeker("Sam", hana, attic), accepted_seeker("Tess", hana, attic))
    change_profile(tess, it => it.phone = "555-0333")
    ask_about(sam, barn)
    wait(10s)
    since = checkpoint()
    disable("Hana")

    sams = sam.open_tab("/requests")
    expect sams.texts(css("h3")) == ["Attic"] and sams.texts(css(".alert")) == [unavailable]
    expect not has_received(sams, ["Alder", "555-"]) and sams.count(css("h3 a")) == 0
    expect sam.send(Server.room_page.get(attic)) fails e and e.kind is :not_found
    sams.click("Withdraw from Attic")
    sams.click("Yes, withdraw")
    expect sams.count(css(".requests")) == 0
    change_profile(sam, it => it.phone = "555-0777")

    enable("Hana")
    hanas = signed_in("Hana").open_tab("/requests")
    expect hanas.texts(css("h3")) == ["Sam", "Tess", "Sam"]
    expect hanas.texts(css(".requests .row > a")) == ["Barn", "Attic", "Attic"]
    expect standings(hanas) == ["Waiting", "Accepted", "Withdrawn"]
    expect not has_received(hanas, ["555-0101", "555-0777"]) and mail_to("Hana", since).is_empty()
    tesss = tess.open_tab("/requests")
    expect tesss.texts(css("address p")) == ["14 Alder Road, Portland", "555-0199"]
    expect tesss.is_visible("Accepted") and not tesss.is_visible(unavailable)
  })
}

test "a host declines while the seeker is disabled, and nobody is mailed" with test_tabs {
  play(() => {
    hana = joined("Hana")
    attic = list_room(hana, "Attic")
    (_, since) = (accepted_seeker("Sam", hana, attic), checkpoint())
    disable("Sam")

    tab = hana.open_tab("/requests")
    expect tab.texts(css("h3")) == ["Sam"] and tab.texts(css(".alert")) == [unavailable]
    expect not has_received(tab, ["555-", "Sam is tidy.", "no_pets"])
    tab.click("Decline Sam")
    tab.click("Yes, decline")
    expect tab.count(css(".requests")) == 0

    enable("Sam")
    back = signed_in("Sam")
    expect first_received(hana).standing is :declined and first_sent(back).standing is :declined
    expect first_sent(back).address is none and mail_to("Sam", since).is_empty()
    expect ask_about(back, attic) fails e and e.message.contains("can't ask about this room again")
  })
}

test "a card from before the other side was disabled still ends the acceptance" {
  is_ended_by_host = each(true, false)
  play(() => {
    hana = joined("Hana")
    sam = accepted_seeker("Sam", hana, list_room(hana, "Attic"))
    (received, sent) = (first_received(hana), first_sent(sam))
    disable(if is_ended_by_host { "Sam" } else { "Hana" })
    if is_ended_by_host {
      hana.send(Server.requests.decline(Seen.of(received)))
      expect hana.send(Server.inbox.received()).is_empty()
    } else {
      sam.send(Server.requests.withdraw(Seen.of(sent)))
      expect sam.send(Server.inbox.sent()).is_empty()
    }
  })
}

test "if both sides are disabled, their details come back only once both are enabled"
    with test_tabs {
  play(() => {
    hana = joined("Hana")
    _ = accepted_seeker("Sam", hana, list_room(hana, "Attic"))
    for name in ["Hana", "Sam"] { disable(name) }
    enable("Sam")
    sams = signed_in("Sam").open_tab("/requests")
    expect sams.texts(css(".alert")) == [unavailable] and not has_received(sams, ["Alder", "555-"])

    enable("Hana")
    wait(5s)
    expect sams.texts(css("address p")) == ["14 Alder Road, Portland", "555-0199"]
    expect signed_in("Hana").open_tab("/requests").texts(css("address p")) == ["555-0101"]
  })
}
