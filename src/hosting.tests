import test_tabs { BrowserTab, css }
import time
import server/scenarios { stored_rows, wait }
import ./account { joined, sign_in_by_form }
import ./cast {
  add_photo, ask_about, card_titles, change_room, costs_on, delete_room, list_room, seeker,
  seeker_id,
}
import ./invitations
import ./main { play }

fn list_by_form(tab: BrowserTab, title: Str, rent: Str) {
  tab.type("Title", title)
  tab.type("Neighborhood", "Riverside")
  tab.type("Monthly rent", rent)
  tab.type("Available from", "2027-04-01")
  tab.type("Description", "It has a big window.")
  for answer in ["Cats", "Nobody here smokes", "Guests most weeks", "Quiet by 10 pm"] {
    tab.click("Answer: {answer}")
  }

  tab.click("Dealbreaker: Dogs")
  tab.type("Address", "14 Alder Road, Portland")
  tab.type("Phone", "555-0199")
  tab.click("List this room")
}

test "a host lists a room, edits it, takes it down and deletes it" with scenarios, test_tabs {
  play(() => {
    hana = joined("Hana")
    tab = hana.open_tab("/hosting")
    expect tab.is_visible("Have a room to spare? List it, and see who would fit.")
    tab.click("List a room")
    list_by_form(tab, "Attic", "800")
    id = hana.send(Server.hosting.mine())[0].id
    expect hana.send(Server.hosting.listing(id)) == cast.listing("Attic", [:cats], [:dogs])
    expect tab.texts(css(".facts span"))
      == ["$800 a month", "Riverside", "Available from Apr 1, 2027"]

    tab.click("Edit")
    tab.type("Monthly rent", "1250")
    tab.type("Available from", "2027-02-01")
    tab.click("Save")
    expect tab.texts(css(".facts span")) == ["$1,250 a month", "Riverside", "Available now"]

    tab.click("Take off the board")
    tab.click("Your rooms")
    expect tab.is_visible("Off the board")
    expect tab.texts(css(".chips li"))
      == ["Cats", "Nobody here smokes", "Guests most weeks", "Quiet by 10 pm"]

    tab.click("Attic")
    tab.click("Delete")
    tab.click("Delete the room")
    expect tab.address() == "/hosting" and tab.count(css(".room-card")) == 0
  })
}

test "a rent can be 1 or 100,000, and a title 80 characters of any size" with scenarios, test_tabs {
  (title, rent) = each((Text("Attic"), 1), ("Attic", 100_000), ("é".repeat(80), 800))
  play(() => {
    hana = joined("Hana")
    list_by_form(hana.open_tab("/hosting/new"), title, "{rent}")
    saved = hana.send(Server.hosting.mine())
    expect saved.size == 1 and saved[0].details.title == title and saved[0].details.rent == rent
  })
}

const bad_rent = "Enter a whole amount from 1 to 100,000."
const bad_title = "Enter a title of up to 80 characters."

test "a rent or a title beyond those is refused, and so is a blank title"
    with scenarios, test_tabs {
  (title, rent, refusal) = each(
    (Text("Attic"), 0, bad_rent),
    ("Attic", 100_001, bad_rent),
    ("é".repeat(81), 800, bad_title),
    ("   ", 800, bad_title),
  )

  play(() => {
    hana = joined("Hana")
    tab = hana.open_tab("/hosting/new")
    list_by_form(tab, title, "{rent}")
    expect tab.texts(css(".field-error")) == [refusal]

    call = Server.hosting.add(cast.listing("Attic"))
    reply = hana.post(call.path, call.body.replace("Attic", title).replace("800", "{rent}"))
    expect reply.status() == 400 and reply.contains(refusal)
    expect hana.send(Server.hosting.mine()).is_empty()
  })
}

const off_the_board = "This room is off the board, so nobody new can find it or ask about it."

test "a room that's off the board keeps its seekers and counts, but can't invite"
    with scenarios, test_tabs {
  play(() => {
    (hana, sam, _) = (joined("Hana"), seeker("Sam"), seeker("Tess", has: [:dogs]))
    attic = list_room(hana, "Attic", refuses: [:dogs])
    (hanas, sams) = (hana.open_tab("/hosting/{attic}"), sam.open_tab("/"))
    hanas.click("Take off the board")
    wait(5s)
    expect hanas.is_visible(off_the_board) and not hanas.screen().contains("Invite")
    expect card_titles(hanas) == ["Sam"] and costs_on(hanas) == ["Dogs +1 seeker"]
    expect card_titles(sams).is_empty()

    hanas.click("Put back on the board")
    wait(5s)
    expect hanas.is_visible("Invite to ask") and not hanas.is_visible(off_the_board)
    expect card_titles(sams) == ["Attic"]
  })
}

test "a listing that's half written survives a reload, or a look at another screen"
    with scenarios, test_tabs {
  (is_new, is_reloaded) = (each(true, false), each(true, false))
  play(() => {
    hana = joined("Hana")
    attic = list_room(hana, "Attic")
    tab = hana.open_tab(if is_new { "/hosting/new" } else { "/hosting/{attic}/edit" })
    tab.type("Title", "Loft")
    tab.click("Answer: Cats")
    tab.click("Answer: Smoking outside")
    tab.type("Address", "9 Birch Lane")
    if is_reloaded {
      tab.reload()
    } else {
      tab.click("Requests")
      tab.back()
    }

    expect tab.value("Title") == "Loft" and tab.value("Address") == "9 Birch Lane"
    expect tab.is_checked("Answer: Cats") and tab.is_checked("Answer: Smoking outside")
    expect not tab.is_checked("Answer: No pets live here")
  })
}

test "a draft is gone once it's canceled, or its writer signs out" with scenarios, test_tabs {
  button = each("Cancel", "Sign out")
  play(() => {
    hana = joined("Hana")
    form_address: Text = "/hosting/{list_room(hana, "Attic")}/edit"
    tab = hana.open_tab(form_address)
    tab.type("Address", "9 Birch Lane")
    tab.reload()
    tab.click(button)
    if button == "Sign out" { sign_in_by_form(tab, "Hana", "a-password") }
    tab.visit(form_address)
    expect tab.value("Address") == "14 Alder Road, Portland" and not tab.screen().contains("Birch")
  })
}

test "an out-of-date screen can't overwrite or delete a room" with scenarios {
  play(() => {
    hana = joined("Hana")
    id = list_room(hana, "Attic")
    seen = Seen.of(hana.send(Server.hosting.mine())[0])
    change_room(hana, id, room => room.details.rent = 900)
    late = Edit.of(cast.listing("Attic"), cast.listing("Loft"))
    expect hana.send(Server.hosting.update(id, late)) fails e and e.code == "changed_elsewhere"
    expect hana.send(Server.hosting.delete(seen)) fails e and e.code == "changed_elsewhere"
  })
}

test "one account can't flood the board" with scenarios {
  play(() => {
    hana = joined("Hana")
    for number in 1..=10 { list_room(hana, "Room {number}") }
    expect list_room(hana, "Room 11") fails e and e.message.contains("up to 10 rooms")
    list_room(joined("Ivo"), "Loft")
  })
}

test "a room that's free from today is available now" with scenarios, test_tabs {
  (day, expected) = each((1, "Available now"), (2, "Available from Mar 2, 2027"))
  play(() => {
    hana = joined("Hana")
    change_room(hana, list_room(hana, "Attic"), room => {
      room.details.available_from = time.Date.of(2027, 3, day) else never
    })

    expect hana.open_tab("/hosting").is_visible(expected)
  })
}

test "a deleted room leaves nothing behind, and takes nothing of another's" with scenarios {
  play(() => {
    (hana, sam) = (joined("Hana"), seeker("Sam"))
    (attic, loft) = (list_room(hana, "Attic"), list_room(hana, "Loft"))
    for id in [copy attic, loft] {
      add_photo(hana, id)
      hana.send(Server.invitations.invite(id, seeker_id(hana, id, "Sam")))
      ask_about(sam, id)
    }

    delete_room(hana, attic)
    for name in ["rooms", "contacts", "photos", "invitations", "requests"] {
      expect stored_rows(name).size == 1
    }
  })
}
