// The panel that says what each dealbreaker costs. limits.tests has the limits' rows.
import test_tabs { BrowserTab, css }
import server/scenarios { wait }
import ../share/fields { digits_in }
import ./account { joined }
import ./cast {
  card_titles, change_profile, change_room, costs_on, day, five_room_town, list_room, seeker,
}
import ./hiding
import ./hosting
import ./main { play }
import ./profile

with scenarios, test_tabs

// ## What dealbreakers cost

// The numbers in the styles of the bars that `selector` finds.
fn bar_sizes(tab: BrowserTab, selectors: [Str]) -> List<Text> {
  selectors.map(selector => digits_in(tab.attribute(css(selector), "style") else "").utf8_lossy())
}

test "dropping a dealbreaker brings exactly the rooms that were counted" {
  play(() => {
    hana = joined("Hana")
    sam = seeker("Sam", has: [:daily_guests], refuses: [:cats, :dogs, :smoking_indoors])
    list_room(hana, "Attic")
    list_room(hana, "Kennel", has: [:dogs])
    list_room(hana, "Smoky den", has: [:smoking_indoors])
    list_room(hana, "Smoky loft", has: [:smoking_indoors])
    list_room(hana, "Zoo", has: [:cats, :dogs])
    list_room(hana, "Hermitage", has: [:cats], refuses: [:daily_guests])
    hana.send(Server.hosting.set_listed(list_room(hana, "Taken", has: [:cats]), false))
    list_room(sam, "Sam's old room", has: [:cats])

    tab = sam.open_tab("/")
    expect costs_on(tab) == ["Smoking indoors +2 rooms", "Dogs +1 room", "Cats +0 rooms"]
    expect tab.texts(css(".costliest .name")) == ["Smoking indoors"]
    expect tab.is_visible("Of 6 rooms on the board:")
      and tab.texts(css(".breakdown dd")) == ["1", "3", "2"]
    expect bar_sizes(tab, ["span.fits", ".breakdown span.one-away", "span.further"])
      == ["1", "3", "2"]
    expect bar_sizes(tab, [".costliest .one-away", ".costliest + li .one-away"]) == ["100", "50"]

    tab.click("Drop Dogs")
    expect card_titles(tab) == ["Kennel", "Attic"]
    expect costs_on(tab) == ["Smoking indoors +2 rooms", "Cats +1 room"]
    tab.click("Undo")
    expect card_titles(tab) == ["Attic"]
    expect costs_on(tab) == ["Smoking indoors +2 rooms", "Dogs +1 room", "Cats +0 rooms"]
  })
}

test "a host sees each room's own costs, and a tie marks both" {
  play(() => {
    hana = seeker("Hana", has: [:cats])
    attic = list_room(hana, "Attic", has: [:dogs], refuses: [:cats, :no_quiet_hours])
    loft = list_room(hana, "Loft", refuses: [:cats])
    _ = seeker("Sam", has: [:cats])
    _ = seeker("Owl", has: [:no_quiet_hours])
    _ = seeker("Wary", has: [:cats], refuses: [:dogs])
    change_profile(seeker("Shy", has: [:cats]), profile => profile.is_listed = false)

    tab = hana.open_tab("/hosting/{attic}")
    expect costs_on(tab) == ["Cats +1 seeker", "No quiet hours +1 seeker"]
    expect tab.count(css(".costliest")) == 2
    tab.click("Drop Cats")
    expect card_titles(tab) == ["Sam"]
    tab.visit("/hosting/{loft}")
    expect costs_on(tab) == ["Cats +2 seekers"]
  })
}

test "no dealbreaker is blamed if none of them costs anything" {
  play(() => {
    tab = seeker("Sam", refuses: [:cats]).open_tab("/")
    expect costs_on(tab) == ["Cats +0 rooms"] and tab.count(css(".costliest")) == 0
    tab.click("Drop Cats")
    expect tab.is_visible("You have no dealbreakers.")
  })
}

// ## The breakdown

const fits = "Fit both ways"
const one_of_yours = "Blocked by just one of yours"
const hidden_and_one = "Hidden, and blocked by one of yours"
const further = "Blocked by several, or by theirs"

fn breakdown(tab: BrowserTab) -> List<Text> { tab.texts(css(".breakdown dl > div")) }

test "a hidden room that one dealbreaker then blocks has its own line" {
  play(() => {
    (hana, sam) = (joined("Hana"), seeker("Sam"))
    (_, barn) = (list_room(hana, "Attic"), list_room(hana, "Barn", has: [:dogs]))
    tab = sam.open_tab("/")
    tab.click("Not for me: Barn")
    expect breakdown(tab) == ["{fits} 2", "{one_of_yours} 0", "{further} 0"]

    sam.send(Server.profile.set_dealbreaker(:dogs, true))
    wait(5s)
    expect breakdown(tab) == ["{fits} 1", "{one_of_yours} 0", "{hidden_and_one} 1", "{further} 0"]
    expect costs_on(tab) == ["Dogs +0 rooms"]

    hana.send(Server.hosting.set_dealbreaker(barn, :weekly_guests, true))
    wait(5s)
    expect breakdown(tab) == ["{fits} 1", "{one_of_yours} 0", "{further} 1"]
  })
}

type Clash = dogs | my_money | my_date | their_guests | their_money

test "whatever blocks a room, it's on the one line that's true of it" {
  set_time_limit(3m)
  clashes = Clash.all.filter(_ => each(false, true))
  is_hidden = each(false, true)
  play(() => {
    (hana, sam) = (joined("Hana"), seeker("Sam"))
    barn = list_room(hana, "Barn", has: [:dogs])
    change_room(hana, barn, it => it.details.rent = 1_000)
    change_room(hana, barn, it => it.details.available_from = day(6, 1))
    if is_hidden { sam.send(Server.hiding.hide(barn)) }
    for clash in clashes {
      match clash {
        :dogs => sam.send(Server.profile.set_dealbreaker(:dogs, true))
        :my_money => sam.send(Server.profile.adjust(:money(true)))
        :my_date => sam.send(Server.profile.adjust(:need_by(none, day(5, 1))))
        :their_guests => hana.send(Server.hosting.set_dealbreaker(barn, :weekly_guests, true))
        :their_money => hana.send(Server.hosting.adjust(barn, :money(true)))
      }
    }

    line = match clashes {
      [] => fits
      [:dogs | :my_money | :my_date] => if is_hidden { hidden_and_one } else { one_of_yours }
      else => further
    }

    expect breakdown(sam.open_tab("/")).filter(it => not it.ends_with(" 0")) == ["{line} 1"]
  })
}

// ## On a phone

test "a phone starts with a seeker's top row, and a wide screen with all five" {
  play(() => {
    sam = five_room_town().sam
    change_profile(sam, it => {
      it.lifestyle.dealbreakers = [:dogs, :smoking_indoors, :other_pets]
      it.limits.need_by = day(5, 1)
    })

    tab = sam.open_tab("/")
    all_five = costs_on(tab)
    expect all_five.size == 5 and not tab.is_visible("Show all 5 dealbreakers")

    tab.resize(390, 800)
    tab.reload()
    expect costs_on(tab) == ["Rent over my budget of $900 +1 room"]
    expect tab.is_visible("Raise your budget to $1,000: +1 room")
    expect card_titles(tab)[0] == "Cellar"
    expect tab.bounding_boxes(css(".room-card"))[0].y < tab.bounding_box(css("nav")).y

    tab.click("Show all 5 dealbreakers")
    expect costs_on(tab) == all_five
    tab.click("Show just the top one")
    expect costs_on(tab).size == 1
  })
}

test "a host's panel folds too, and a lone row needs no button" {
  play(() => {
    (hana, _) = (joined("Hana"), seeker("Sam", has: [:dogs]))
    tab = hana.open_tab("/hosting/{list_room(hana, "Attic", refuses: [:cats, :dogs])}")
    tab.resize(390, 800)
    expect costs_on(tab) == ["Dogs +1 seeker"]
    tab.click("Show all 2 dealbreakers")
    expect costs_on(tab) == ["Dogs +1 seeker", "Cats +0 seekers"]
    tab.click("Drop Dogs")
    expect costs_on(tab) == ["Cats +0 seekers"] and tab.count(css(".unfold")) == 0
  })
}
