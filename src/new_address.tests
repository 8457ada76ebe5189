// A host changes the address of a room for which seekers stand accepted.
import calls { Edit, ExportCall, Seen }
import tasks
import test_tabs { BrowserTab, css }
import server/scenarios { TestClient, checkpoint, wait }
import ./account { joined, signed_in }
import ./cast {
  accept_first, accepted_seeker, ask_about, change_room, disable, enable, first_received,
  first_sent, list_room, mail_to, seeker, withdraw_first,
}
import ./hosting { Listing }
import ./inbox
import ./main { play }
import ./room_page

with scenarios

const old_address = "14 Alder Road, Portland"
const new_address = "9 Birch Lane"

fn choice_about(host: TestClient, names: [Str], shows_address: Bool) -> AddressChoice {
  named = host.send(Server.inbox.received()).filter(it => names.has(it.seeker_name))
  AddressChoice { named_ids: named.map(it => it.seeker_id), shows_address }
}

// The call that gives the attic its new address, and raises its rent to 850.
fn moving(attic: Str, choice: AddressChoice? = none) -> ExportCall<Listing> {
  var moved = Listing { ..cast.listing("Attic"), address: new_address }
  moved.details.rent = 850
  Server.hosting.update(attic, Edit.of(cast.listing("Attic"), moved), choice)
}

fn is_shut_out(member: TestClient) -> Bool {
  request = first_sent(member)
  request.standing is :declined and request.address is none and request.phone is none
}

test "any change to an address's text needs a choice, and no other edit does" {
  play(() => {
    hana = joined("Hana")
    (attic, loft) = (list_room(hana, "Attic"), list_room(hana, "Loft"))
    sam = accepted_seeker("Sam", hana, attic)
    for typed in [new_address, "14 alder road, portland", "14 Alder Road, Portland "] {
      expect change_room(hana, attic, it => it.address = typed) fails e
        and e.code == needs_address_choice
    }

    change_room(hana, loft, it => it.address = new_address)
    change_room(hana, attic, it => it = Listing {
      ..cast.listing("Den", [:cats]),
      phone: "555-0777",
    })

    expect first_sent(sam).address == old_address and first_sent(sam).phone == "555-0777"
  })
}

test "ending the acceptances leaves every other request as it is, even of someone who was named" {
  asks_again = each(false, true)
  play(() => {
    hana = joined("Hana")
    (attic, loft) = (list_room(hana, "Attic"), list_room(hana, "Loft"))
    (sam, tess) = (accepted_seeker("Sam", hana, attic), accepted_seeker("Tess", hana, attic))
    (uma, since) = (accepted_seeker("Uma", hana, loft), checkpoint())
    choice = choice_about(hana, ["Sam", "Tess", "Uma"], shows_address: false)
    withdraw_first(tess)
    if asks_again { ask_about(tess, attic) }

    expect hana.send(moving(attic, choice)).address == new_address
    expect is_shut_out(sam) and first_sent(uma).address == old_address
    expect first_sent(tess).standing == if asks_again { :waiting } else { :withdrawn }
    expect ["Sam", "Tess", "Uma"].map(name => mail_to(name, since).size) == [1, 0, 0]
    expect since.places_reached("Birch").is_empty()
  })
}

test "nothing is saved or mailed if an accepted seeker wasn't named" {
  (named, shows_address) = (each("Sam", "Tess"), each(true, false))
  play(() => {
    hana = joined("Hana")
    attic = list_room(hana, "Attic")
    seekers = ["Sam", "Tess"].map(name => accepted_seeker(name, hana, attic))
    (choice, since) = (choice_about(hana, [named], shows_address), checkpoint())
    expect hana.send(moving(attic, choice)) fails e and e.code == needs_address_choice
    expect hana.send(Server.hosting.listing(attic)) == cast.listing("Attic")
    expect seekers.all(member => first_sent(member).address == old_address)
    expect mail_to(named, since).is_empty()
  })
}

test "a disabled seeker's acceptance ends with a new address, even one that they were to be shown" {
  was_named = each(false, true)
  play(() => {
    hana = joined("Hana")
    attic = list_room(hana, "Attic")
    (_, since) = (accepted_seeker("Sam", hana, attic), checkpoint())
    choice = choice_about(hana, ["Sam"], shows_address: true)
    disable("Sam")
    _ = hana.send(moving(attic, if was_named { choice } else { none }))
    expect mail_to("Sam", since).is_empty()
    enable("Sam")
    expect is_shut_out(signed_in("Sam"))
  })
}

test "a disabled seeker's acceptance outlasts any other edit" {
  play(() => {
    hana = joined("Hana")
    attic = list_room(hana, "Attic")
    _ = accepted_seeker("Sam", hana, attic)
    disable("Sam")
    change_room(hana, attic, it => it.phone = "555-0777")
    enable("Sam")
    expect first_sent(signed_in("Sam")).address == old_address
  })
}

test "a new address and an acceptance at the same moment are each saved whole or not at all" {
  play(() => {
    (hana, uma) = (joined("Hana"), seeker("Uma"))
    attic = list_room(hana, "Attic")
    sam = accepted_seeker("Sam", hana, attic)
    ask_about(uma, attic)
    move = moving(attic, choice_about(hana, ["Sam"], shows_address: false))
    acceptance = Server.requests.accept(Seen.of(first_received(hana)))
    simulate(only: [], () => {
      worked = tasks.map_index(2, i => {
        reply = if i == 0 { hana.post_call(move) } else { hana.post_call(acceptance) }
        reply.status() == 200
      })

      expect worked[1] and is_shut_out(sam) == worked[0]
      expect first_sent(uma).address == if worked[0] { new_address } else { old_address }
    })
  })
}

// ## Through the page

const show = "Show them the new address"
const end = "End their acceptances"

// Types an address and a rent of 850, and presses Save.
fn save_by_form(host: TestClient, room_id: Str, address: Str = new_address) -> BrowserTab {
  tab = host.open_tab("/hosting/{room_id}/edit")
  tab.type("Address", address)
  tab.type("Monthly rent", "850")
  tab.click("Save")
  tab
}

fn names_in(tab: BrowserTab) -> List<Text> { tab.texts(css("dialog li")).sorted() }

fn seen_by(member: TestClient, room_id: Str) -> (Text?, Int) {
  page = member.send(Server.room_page.get(room_id))
  (page.request?.address, page.room.details.rent)
}

test "a host is shown who stands accepted, and can go back to what they typed" with test_tabs {
  way_back = each("button", "escape", "reload")
  play(() => {
    hana = joined("Hana")
    attic = list_room(hana, "Attic")
    (sam, _) = (accepted_seeker("Sam", hana, attic), accepted_seeker("Tess", hana, attic))
    _ = accepted_seeker("Vic", hana, list_room(hana, "Loft"))
    ask_about(seeker("Uma"), attic)
    tab = save_by_form(hana, attic)
    expect names_in(tab) == ["Sam", "Tess"] and tab.texts(css("dialog strong")) == [new_address]
    match way_back {
      "button" => tab.click("Go back to the form")
      "escape" => tab.press("escape")
      else => tab.reload()
    }

    expect names_in(tab).is_empty() and seen_by(sam, attic) == (old_address, 800)
    expect tab.value("Address") == new_address and tab.value("Monthly rent") == "850"
    tab.click("Save")
    expect names_in(tab) == ["Sam", "Tess"]
  })
}

test "a disabled seeker isn't named, though the host's list has their request" with test_tabs {
  play(() => {
    hana = joined("Hana")
    attic = list_room(hana, "Attic")
    (_, tess) = (accepted_seeker("Sam", hana, attic), accepted_seeker("Tess", hana, attic))
    disable("Sam")
    tab = save_by_form(hana, attic)
    expect names_in(tab) == ["Tess"]
    tab.click(show)
    enable("Sam")
    expect is_shut_out(signed_in("Sam")) and first_sent(tess).address == new_address
  })
}

test "a host ends the acceptances along with the edit, once, whatever the network does"
    with test_tabs {
  play(() => {
    (hana, uma) = (joined("Hana"), seeker("Uma"))
    attic = list_room(hana, "Attic")
    (sam, tess) = (accepted_seeker("Sam", hana, attic), accepted_seeker("Tess", hana, attic))
    ask_about(uma, attic)
    (sams, since) = (sam.open_tab("/requests"), checkpoint())
    tab = save_by_form(hana, attic)
    tab.set_network(each(:ok, :lost_request(1), :lost_reply(1)))
    tab.click(end)
    wait(45s)

    expect tab.address() == "/hosting/{attic}" and tab.is_visible("$850 a month")
    expect is_shut_out(sam) and is_shut_out(tess)
    expect sams.is_visible("Declined") and not sams.received_text().contains("Birch")
    expect ["Sam", "Tess", "Uma"].map(name => mail_to(name, since).size) == [1, 1, 0]
    expect first_sent(uma).standing is :waiting
    accept_first(hana)
    expect seen_by(uma, attic) == (new_address, 850)
  })
}

test "a new number asks nothing, and a corrected address can be shown, both with no mail"
    with test_tabs {
  play(() => {
    hana = joined("Hana")
    attic = list_room(hana, "Attic")
    (sam, since) = (accepted_seeker("Sam", hana, attic), checkpoint())
    tab = hana.open_tab("/hosting/{attic}/edit")
    tab.type("Phone", "555-0777")
    tab.click("Save")
    tab.click("Edit")
    tab.type("Address", "14A Alder Road")
    tab.click("Save")
    tab.click(show)

    request = first_sent(sam)
    expect request.standing is :accepted and mail_to("Sam", since).is_empty()
    expect request.address == "14A Alder Road" and request.phone == "555-0777"

    // The choice was about that address alone.
    tab.click("Edit")
    tab.type("Address", new_address)
    tab.click("Save")
    expect names_in(tab) == ["Sam"]
  })
}

test "a host is asked again if someone else has been accepted meanwhile" with test_tabs {
  button = each(show, end)
  play(() => {
    (hana, uma) = (joined("Hana"), seeker("Uma"))
    attic = list_room(hana, "Attic")
    sam = accepted_seeker("Sam", hana, attic)
    ask_about(uma, attic)
    tab = save_by_form(hana, attic)
    accept_first(hana)
    wait(5s)
    expect names_in(tab) == ["Sam"] and tab.count(css("dialog .alert")) == 0

    // The second half of a double click mustn't answer the second question.
    tab.double_click(button)
    expect names_in(tab) == ["Sam", "Uma"] and tab.has_text(css("dialog .alert"), "choose again")
    expect seen_by(sam, attic) == (old_address, 800) and seen_by(uma, attic) == (old_address, 800)
    wait(5s)
    tab.click(show)
    expect seen_by(sam, attic) == (new_address, 850) and seen_by(uma, attic) == (new_address, 850)
  })
}

test "a save goes through if the last accepted seeker withdraws before they can be named"
    with test_tabs {
  play(() => {
    hana = joined("Hana")
    attic = list_room(hana, "Attic")
    sam = accepted_seeker("Sam", hana, attic)
    tab = hana.open_tab("/hosting/{attic}/edit")
    tab.type("Address", new_address)
    tab.set_network(:late_reply(2s))
    tab.click("Save")
    wait(1s)
    withdraw_first(sam)
    wait(20s)
    expect tab.address() == "/hosting/{attic}"
    expect hana.send(Server.hosting.listing(attic)).address == new_address
  })
}

test "a choice doesn't overwrite an edit that was saved while the host was choosing"
    with test_tabs {
  play(() => {
    hana = joined("Hana")
    attic = list_room(hana, "Attic")
    sam = accepted_seeker("Sam", hana, attic)
    tab = save_by_form(hana, attic)
    change_room(hana, attic, it => it.details.rent = 900)
    wait(5s)
    tab.click(end)
    expect seen_by(sam, attic) == (old_address, 900)
    expect names_in(tab).is_empty() and tab.value("Address") == new_address
  })
}
