import calls { Seen }
import test_tabs { open_tab }
import server/scenarios { TestClient, anonymous, checkpoint }
import ./account { mailed_code, signed_in }
import ./board
import ./cast { account_id, ask_about, disable, enable, first_received, list_room, seeker }
import ./inbox
import ./main { play }
import ./people
import ./requests
import ./reset
import ./room_page
import ./roles { Role }

// Returns someone whom the admin has invited, and their account's id.
pub fn invited(name: Str, role: Role = :member) -> (TestClient, Text) {
  (admin, since) = (signed_in("admin"), checkpoint())
  admin.send(Server.people.invite(name, "{name}@example.com", role))
  anonymous().send(Server.reset.set_password(mailed_code(name, since), "a-password"))
  (signed_in(name), account_id(admin, name))
}

test "an admin invites someone as staff, demotes them, and disables them"
    with scenarios, test_tabs {
  play(() => {
    (office, since) = (signed_in("admin").open_tab("/account"), checkpoint())
    office.click("People")
    office.type("Their name", "ann")
    office.type("Their email", "ann@example.com")
    office.type("Their role", "staff")
    office.click("Invite")
    anonymous().send(Server.reset.set_password(mailed_code("ann", since), "a-password"))

    ann = signed_in("ann")
    expect ann.send(Server.people.list()).size == 2
    office.click("Make ann@example.com member")
    expect ann.send(Server.people.list()) fails e and e.kind is :forbidden
    office.click("Disable ann@example.com")
    expect ann.send(Server.people.list()) fails e and e.kind is :signed_out
  })
}

test "staff can't give a role, or change their equals or an admin" with scenarios {
  play(() => {
    ((ann, _), _) = (invited("ann", :staff), invited("bo", :staff))
    inviting = Server.people.invite("cy", "cy@example.com", :staff)
    expect ann.send(inviting) fails e and e.kind is :forbidden
    for person in ann.send(Server.people.list()) {
      expect ann.send(Server.people.set_disabled(person.id, true)) fails e and e.kind is :forbidden
    }
  })
}

test "an admin can disable another, even the first, but not themselves" with scenarios {
  play(() => {
    ((ann, ann_id), first) = (invited("ann", :admin), signed_in("admin"))
    ann.send(Server.people.set_disabled(account_id(ann, "admin"), true))
    expect first.send(Server.people.list()) fails e and e.kind is :signed_out
    expect ann.send(Server.people.set_disabled(ann_id, true)) fails e and e.kind is :forbidden
  })
}

test "a disabled member is off the board and out of the counts until they're enabled"
    with scenarios {
  play(() => {
    (hana, mal) = (seeker("hana"), seeker("mal"))
    (attic, scam) = (list_room(hana, "Attic"), list_room(mal, "Too good to be true"))
    ask_about(mal, attic)
    acceptance = Server.requests.accept(Seen.of(first_received(hana)))

    disable("mal")
    expect hana.send(Server.board.rooms()) is some(found)
      and found.rooms.is_empty()
      and found.tally.total == 0
    expect hana.send(Server.board.seekers(attic)).tally.total == 0
    expect hana.send(Server.room_page.get(scam)) fails e and e.kind is :not_found
    expect ask_about(hana, scam) fails e and e.message.contains("no longer on the board")
    expect hana.send(Server.inbox.received()).is_empty()
    expect hana.send(acceptance) fails e and e.kind is :not_found

    enable("mal")
    hana.send(acceptance)
  })
}
