// Who is on each side's board, and how they're shown. panel.tests has the counts beside them.
import test_tabs { BrowserTab, css }
import server/scenarios { becomes_true }
import ./account { joined }
import ./cast {
  Town, card_titles, change_profile, change_room, costs_on, list_room, listing, seeker,
}
import ./main { play }

test "a seeker sees just the rooms that pass both ways, and not their own"
    with scenarios, test_tabs {
  play(() => {
    (hana, sam) = (joined("Hana"), seeker("Sam", has: [:cats], refuses: [:smoking_indoors]))
    tab = sam.open_tab("/")
    expect tab.is_visible("Nothing fits just now. New rooms appear here as they're listed.")

    attic = list_room(hana, "Attic")
    list_room(hana, "Smoky den", has: [:smoking_indoors])
    list_room(hana, "Aviary", refuses: [:cats])
    list_room(hana, "Porch", has: [:smoking_outside], refuses: [:dogs])
    list_room(sam, "Sam's old room")
    expect becomes_true(5s, () => card_titles(tab) == ["Porch", "Attic"])
    expect tab.is_visible("2 rooms fit you")

    hana.send(Server.hosting.set_listed(attic, false))
    expect becomes_true(5s, () => card_titles(tab) == ["Porch"])
    expect tab.is_visible("1 room fits you")
  })
}

test "a host sees just the listed seekers who pass both ways" with scenarios, test_tabs {
  play(() => {
    hana = seeker("Hana")
    attic = list_room(hana, "Attic", has: [:dogs], refuses: [:no_quiet_hours])
    _ = seeker("Sam", has: [:cats])
    _ = seeker("Owl", has: [:no_quiet_hours])
    _ = seeker("Wary", refuses: [:dogs])
    change_profile(seeker("Shy"), profile => profile.is_listed = false)

    tab = hana.open_tab("/hosting/{attic}")
    expect card_titles(tab) == ["Sam"] and tab.is_visible("Seekers who fit (1)")
    expect tab.texts(css(".person .facts span")) == ["Up to $900", "Can move from Apr 1, 2027"]
    expect tab.texts(css(".cards .chips li"))
      == ["Cats", "Non-smoker", "Guests most weeks", "Quiet by 10 pm"]
  })
}

test "someone who hasn't answered the questions sees no rooms" with scenarios, test_tabs {
  play(() => {
    list_room(joined("Hana"), "Attic")
    newcomer = joined("Sam")
    expect newcomer.send(Server.board.rooms()) is none
    expect newcomer.open_tab("/").is_visible("Describe yourself")
  })
}

test "rooms can be searched and put in order" with scenarios, test_tabs {
  play(() => {
    hana = joined("Hana")
    change_room(hana, list_room(hana, "Cheap attic"), room => room.details.rent = 500)
    change_room(hana, list_room(hana, "Early loft"), room => room.details.available_from.month = 3)
    list_room(hana, "New attic")

    tab = seeker("Sam").open_tab("/")
    expect card_titles(tab) == ["New attic", "Early loft", "Cheap attic"]
    tab.type("Order", "Soonest first")
    expect card_titles(tab) == ["Early loft", "New attic", "Cheap attic"]
    tab.type("Order", "Cheapest first")
    tab.type("Search", "riverside ATTIC")
    expect card_titles(tab) == ["Cheap attic", "New attic"]
    tab.type("Search", "castle")
    expect tab.is_visible("None of the rooms that fit you mention that.")
  })
}

test "rooms with the same rent have the newest first" with scenarios, test_tabs {
  play(() => {
    town = Town([
      listing("Attic", rent: 800),
      listing("Barn", rent: 700),
      listing("Cellar", rent: 800),
      listing("Den", rent: 700),
    ])

    tab = town.sam.open_tab("/")
    tab.type("Order", "Cheapest first")
    expect card_titles(tab) == ["Den", "Barn", "Cellar", "Attic"]
  })
}

test "the second page starts where the first one ends" with scenarios, test_tabs {
  play(() => {
    hosts = ["Hana", "Ivo", "Jo"].map(name => joined(name))
    for number in 1..=26 { list_room(hosts[number % 3], "Room {number}") }
    tab = seeker("Sam").open_tab("/")
    expect card_titles(tab).size == 24 and card_titles(tab)[23] == "Room 3"
    tab.visit("/?page=9")
    expect card_titles(tab) == ["Room 2", "Room 1"]
  })
}

test "a host pages through seekers, starting with whoever moves soonest" with scenarios, test_tabs {
  play(() => {
    for number in 10..34 { _ = seeker("Sam{number}") }
    change_profile(seeker("Zoe"), profile => profile.introduction.move_in.month = 3)
    hana = joined("Hana")
    tab = hana.open_tab("/hosting/{list_room(hana, "Attic")}")
    expect card_titles(tab).size == 24 and card_titles(tab)[0] == "Zoe"
    tab.click("Next page")
    expect card_titles(tab) == ["Sam33"] and tab.is_visible("Seekers who fit (25)")
  })
}

test "a room's drawing has just the pets that live there" with scenarios, test_tabs {
  play(() => {
    (hana, sam) = (joined("Hana"), seeker("Sam"))
    pets: [Str] = [".cat", ".dog", ".fish"]
    tab = sam.open_tab("/rooms/{list_room(hana, "Attic", has: [:cats, :other_pets])}")
    expect pets.map(pet => tab.count(css(pet))) == [1, 0, 1]
    tab.visit("/rooms/{list_room(hana, "Loft", has: [:cats, :dogs])}")
    expect pets.map(pet => tab.count(css(pet))) == [1, 1, 0]
  })
}

test "having no pets or not smoking describes the home or the person" with scenarios, test_tabs {
  play(() => {
    (hana, sam) = (joined("Hana"), seeker("Sam", has: [:cats]))
    attic = list_room(hana, "Attic")
    sams = sam.open_tab("/")
    expect sams.texts(css(".cards .chips li"))[..2] == ["No pets live here", "Nobody here smokes"]
    sams.visit("/profile")
    sams.click("Dealbreaker: A home with no pets")
    sams.click("Dealbreaker: A home where nobody smokes")
    sams.click("Save and see rooms")
    expect costs_on(sams) == ["A home with no pets +0 rooms", "A home where nobody smokes +0 rooms"]

    hanas = hana.open_tab("/hosting/{attic}/edit")
    hanas.click("Dealbreaker: Someone with no pets")
    hanas.click("Dealbreaker: Someone who doesn't smoke")
    hanas.click("Save")
    expect costs_on(hanas)
      == ["Someone with no pets +0 seekers", "Someone who doesn't smoke +0 seekers"]
  })
}
