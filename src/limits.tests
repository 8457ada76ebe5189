import test_tabs { css }
import server/scenarios
import ./account { joined }
import ./cast { change_profile, change_room, day, list_room, listing, profile_of, seeker }
import ./hosting { Listing }
import ./main { play }

with scenarios

// ## Setting them

test "a seeker sets and clears their limits on their form" with test_tabs {
  play(() => {
    sam = seeker("Sam")
    tab = sam.open_tab("/profile")
    expect not tab.is_checked("Rent over my budget") and tab.value("Need a room by") == ""
    tab.click("Rent over my budget")
    tab.type("Need a room by", "2027-03-31")
    tab.click("Save and see rooms")
    expect tab.texts(css(".field-error")) == ["Your need-by date can't be before “Moving from”."]
    expect profile_of(sam).limits == Limits {}

    tab.type("Need a room by", "2027-04-01")
    tab.click("Save and see rooms")
    expect profile_of(sam).limits == Limits { is_money_marked: true, need_by: day(4, 1) }

    tab.click("Edit your profile")
    tab.click("Rent over my budget")
    tab.type("Need a room by", "")
    tab.click("Save and see rooms")
    expect profile_of(sam).limits == Limits {}
  })
}

test "a host sets each room's limits on its form" with test_tabs {
  play(() => {
    hana = joined("Hana")
    (attic, loft) = (list_room(hana, "Attic"), list_room(hana, "Loft"))
    tab = hana.open_tab("/hosting/{attic}/edit")
    tab.click("Budget under the rent")
    tab.type("Need someone by", "2027-03-31")
    tab.click("Save")
    expect tab.texts(css(".field-error")) == ["Your need-by date can't be before “Available from”."]

    tab.type("Need someone by", "2027-05-10")
    tab.click("Save")
    expect hana.send(Server.hosting.listing(attic)).limits
      == Limits { is_money_marked: true, need_by: day(5, 10) }
    expect hana.send(Server.hosting.listing(loft)).limits == Limits {}
  })
}

test "a need-by date can't be overtaken by its writer's own, or start out before it" {
  play(() => {
    (hana, sam) = (joined("Hana"), seeker("Sam"))
    written = Listing { ..listing("Attic"), limits: Limits { need_by: day(3, 31) } }
    expect hana.send(Server.hosting.add(written)) fails e and e.message.contains("Available from")

    attic =
      hana.send(Server.hosting.add(Listing { ..written, limits: Limits { need_by: day(5, 1) } }))
    expect change_room(hana, attic, it => it.details.available_from = day(5, 2)) fails e
      and e.message.contains("Available from")

    change_profile(sam, it => it.limits.need_by = day(5, 1))
    expect change_profile(sam, it => it.introduction.move_in = day(5, 2)) fails e
      and e.message.contains("Moving from")
  })
}
