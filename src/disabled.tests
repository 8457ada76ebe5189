// An acceptance whose other side has been disabled.
import calls { Seen }
import test_tabs { BrowserTab, css }
import server/scenarios { TestClient, checkpoint, wait }
import ./account { joined, signed_in }
import ./cast {
  accept_first, ask_about, change_profile, first_received, first_sent, list_room, seeker,
}
import ./inbox
import ./main { play }
import ./news { mail_to }
import ./people { set_enabled }
import ./requests
import ./room_page

with scenarios

const unavailable = "This member isn't available just now"

fn accept(host: TestClient, member: TestClient, room_id: Str) {
  ask_about(member, room_id)
  accept_first(host)
  wait(10s)  // for their mail to go
}

fn was_sent_any(tab: BrowserTab, secrets: [Str]) -> Bool {
  secrets.any(secret => tab.received_text().contains(secret))
}

test "a seeker withdraws while the host is disabled, and what's left alone comes back"
    with test_tabs {
  play(() => {
    (hana, sam, tess) = (joined("Hana"), seeker("Sam"), seeker("Tess"))
    (attic, barn) = (list_room(hana, "Attic"), list_room(hana, "Barn"))
    change_profile(tess, it => it.phone = "555-0333")
    for member in [copy sam, copy tess] { accept(hana, member, attic) }
    ask_about(sam, barn)
    wait(10s)
    since = checkpoint()
    set_enabled("Hana", false)

    sams = sam.open_tab("/requests")
    expect sams.texts(css("h3")) == ["Attic"] and sams.texts(css(".alert")) == [unavailable]
    expect not was_sent_any(sams, ["Alder", "555-"]) and sams.count(css("h3 a")) == 0
    expect sam.send(Server.room_page.get(attic)) fails e and e.kind is :not_found
    sams.click("Withdraw from Attic")
    sams.click("Yes, withdraw")
    expect sams.count(css(".requests")) == 0
    change_profile(sam, it => it.phone = "555-0777")

    set_enabled("Hana", true)
    hanas = signed_in("Hana").open_tab("/requests")
    expect hanas.texts(css("h3")) == ["Sam", "Tess", "Sam"]
    expect hanas.texts(css(".requests .row > a")) == ["Barn", "Attic", "Attic"]
    expect hanas.texts(css(".badge.end")) == ["Waiting", "Accepted", "Withdrawn"]
    expect not was_sent_any(hanas, ["555-0101", "555-0777"]) and mail_to("Hana", since).is_empty()
    tesss = tess.open_tab("/requests")
    expect tesss.texts(css("address p")) == ["14 Alder Road, Portland", "555-0199"]
    expect tesss.is_visible("Accepted") and not tesss.is_visible(unavailable)
  })
}

test "a host declines while the seeker is disabled, and nobody is mailed" with test_tabs {
  play(() => {
    (hana, sam) = (joined("Hana"), seeker("Sam"))
    attic = list_room(hana, "Attic")
    accept(hana, sam, attic)
    since = checkpoint()
    set_enabled("Sam", false)

    tab = hana.open_tab("/requests")
    expect tab.texts(css("h3")) == ["Sam"] and tab.texts(css(".alert")) == [unavailable]
    expect not was_sent_any(tab, ["555-", "Sam is tidy.", "no_pets"])
    tab.click("Decline Sam")
    tab.click("Yes, decline")
    expect tab.count(css(".requests")) == 0

    set_enabled("Sam", true)
    back = signed_in("Sam")
    expect first_received(hana).standing is :declined and first_sent(back).standing is :declined
    expect first_sent(back).address is none and mail_to("Sam", since).is_empty()
    expect ask_about(back, attic) fails e and e.message.contains("can't ask about this room again")
  })
}

test "a card from before the other side was disabled still ends the acceptance" {
  is_ended_by_host = each(true, false)
  play(() => {
    (hana, sam) = (joined("Hana"), seeker("Sam"))
    accept(hana, sam, list_room(hana, "Attic"))
    (received, sent) = (first_received(hana), first_sent(sam))
    set_enabled(if is_ended_by_host { "Sam" } else { "Hana" }, false)
    if is_ended_by_host {
      hana.send(Server.requests.decline(Seen.of(received)))
      expect hana.send(Server.inbox.received()).is_empty()
    } else {
      sam.send(Server.requests.withdraw(Seen.of(sent)))
      expect sam.send(Server.inbox.sent()).is_empty()
    }
  })
}
