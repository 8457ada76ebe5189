import test_tabs { css }
import server/scenarios
import ./account { joined }
import ./cast { ask_about, list_room, seeker, seeker_id }
import ./hosting
import ./main { play }
import ./profile

test "an invitation marks that one room for that one seeker" with scenarios, test_tabs {
  play(() => {
    (hana, sam, tia) = (joined("Hana"), seeker("Sam"), seeker("Tia"))
    attic = list_room(hana, "Attic")
    list_room(hana, "Loft")
    tab = hana.open_tab("/hosting/{attic}")
    tab.click("Invite Sam to ask")
    expect tab.is_visible("Invited") and not tab.is_visible("Invite Sam to ask")
    expect tab.is_visible("Invite Tia to ask")
    expect sam.open_tab("/").texts(css(".standing .badge")) == ["Hana invited you"]
    expect tia.open_tab("/").count(css(".standing .badge")) == 0

    ask_about(sam, attic)
    tab.reload()
    tab.click("See their request")
    expect tab.is_visible("Accept Sam")
  })
}

test "only the host can invite, and only someone who could then ask" with scenarios {
  play(() => {
    (hana, sam) = (joined("Hana"), seeker("Sam"))
    attic = list_room(hana, "Attic", has: [:cats])
    inviting = Server.invitations.invite(attic, seeker_id(hana, attic, "Sam"))
    expect sam.send(inviting) fails e and e.kind is :not_found

    sam.send(Server.profile.set_dealbreaker(:cats, true))
    expect hana.send(inviting) fails e and e.message.contains("no longer fit")
    sam.send(Server.profile.set_dealbreaker(:cats, false))
    ask_about(sam, attic)
    expect hana.send(inviting) fails e and e.message.contains("already asked")
    hana.send(Server.hosting.set_listed(attic, false))
    expect hana.send(inviting) fails e and e.message.contains("back on the board")
  })
}
