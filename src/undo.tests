// The messages that offer Undo. What each Undo puts back is tested with the change that it undoes.
import test_tabs { BrowserTab, css }
import server/scenarios { wait }
import ./account { joined }
import ./cast { card_titles, change_profile, change_room, day, list_room, seeker }
import ./main { play }
import ./rows { Limits }

with scenarios, test_tabs

// ## Leaving the page

fn was_warned(tab: BrowserTab) -> Bool {
  tab.browser_messages().has("Leave site?") or tab.screen().contains("may not have been saved")
}

test "a reload after a saved hide asks nothing and gives no warning" {
  play(() => {
    hana = joined("Hana")
    for title in ["Attic", "Barn"] { list_room(hana, title) }
    tab = seeker("Sam").open_tab("/")
    tab.click("Not for me: Barn")
    wait(3s)
    expect tab.is_visible("Undo")
    tab.reload()
    expect not was_warned(tab) and card_titles(tab) == ["Attic"]
  })
}

test "signing out after a saved Drop takes no time" {
  play(() => {
    tab = seeker("Sam", refuses: [:dogs]).open_tab("/")
    tab.click("Drop Dogs")
    wait(3s)
    expect tab.is_visible("Undo")
    tab.click("Sign out")
    wait(500ms)
    expect tab.is_visible("Create an account") and not was_warned(tab)
  })
}

test "leaving still warns of a hide or an Undo that wasn't confirmed" {
  is_undo = each(false, true)
  play(() => {
    list_room(joined("Hana"), "Barn")
    tab = seeker("Sam").open_tab("/")
    if is_undo { tab.click("Not for me: Barn") }
    tab.set_network(:offline)
    tab.click(if is_undo { "Undo" } else { "Not for me: Barn" })
    wait(3s)
    tab.reload()
    expect tab.browser_messages() == ["Leave site?"]
  })
}

test "Undo is still offered on the next screen, and only for its ten seconds" {
  play(() => {
    hana = joined("Hana")
    for title in ["Attic", "Barn"] { list_room(hana, title) }
    tab = seeker("Sam").open_tab("/")
    tab.click("Not for me: Attic")
    wait(6s)
    tab.click("Not for me: Barn")
    tab.click("Requests")
    wait(6s)
    tab.click("Undo")
    tab.click("Find a room")
    expect card_titles(tab) == ["Barn"] and not tab.is_visible("Undo")
  })
}

// Sam's budget keeps him from the Loft, so each side has three Drops and a step, and he has a card.
fn open_full_board(is_host: Bool) -> BrowserTab {
  (hana, sam) = (joined("Hana"), seeker("Sam", refuses: [:dogs]))
  list_room(hana, "Attic")
  loft = list_room(hana, "Loft", refuses: [:cats])
  limits = Limits { is_money_marked: true, need_by: day(5, 1) }
  change_profile(sam, it => it.limits = limits)
  change_room(hana, loft, it => {
    it.details.rent = 1_000
    it.limits = limits
  })

  if is_host { hana.open_tab("/hosting/{loft}") } else { sam.open_tab("/") }
}

test "a Drop that's saved after its screen has gone still offers Undo" {
  (is_host, button) = each((false, "Drop Dogs"), (true, "Drop Cats"))
  play(() => {
    tab = open_full_board(is_host)
    tab.set_network(:late_reply(2s))
    tab.click(button)
    tab.set_network(:ok)
    tab.click("Requests")
    wait(5s)
    tab.click("Undo")
    tab.back()
    wait(5s)
    expect tab.is_visible(button)
  })
}

test "no change on either board holds up leaving once it's saved, and nor does its Undo" {
  set_time_limit(3m)
  (is_host, button) = each(
    (false, "Not for me: Attic"),
    (false, "Drop Dogs"),
    (false, "Drop Rent over my budget of $900"),
    (false, "Drop Need a room by May 1, 2027"),
    (false, "Raise your budget to $1,000: +1 room"),
    (true, "Drop Cats"),
    (true, "Drop Budget under the rent of $1,000"),
    (true, "Drop Need someone by May 1, 2027"),
    (true, "Lower the rent to $900: +1 seeker"),
  )

  (is_undone, is_reload) = (each(false, true), each(false, true))
  play(() => {
    tab = open_full_board(is_host)
    tab.click(button)
    wait(3s)
    expect tab.is_visible("Undo")
    if is_undone { tab.click("Undo") }
    expect tab.is_visible(button) == is_undone
    if is_reload { tab.reload() } else { tab.click("Sign out") }
    wait(500ms)
    expect not was_warned(tab)
      and tab.is_visible(if is_reload { "Sign out" } else { "Create an account" })
  })
}

// ## On a phone

fn undo_messages(tab: BrowserTab) -> List<Text> {
  tab.texts(css(".toast")).map(text => Text(text.cut_text(" is hidden.").0))
}

fn is_nav_clear(tab: BrowserTab) -> Bool {
  nav = tab.bounding_box(css("header nav"))
  tab.bounding_boxes(css(".toasts, .toast")).all(box => not box.overlaps(nav))
}

fn hide_four_of_five(width: Int) -> BrowserTab {
  hana = joined("Hana")
  titles: [Str] = ["Attic", "Barn", "Cellar", "Den", "Farm"]
  for title in titles { list_room(hana, title) }
  tab = seeker("Sam").open_tab("/")
  tab.resize(width, 800)
  for title in titles[1..].reversed() {
    tab.click("Not for me: {title}")
    wait(700ms)
    expect is_nav_clear(tab)
  }

  tab
}

test "a phone shows just the newest two Undos, clear of the navigation" {
  set_time_limit(2m)
  width = each(390, 640)
  play(() => {
    tab = hide_four_of_five(width)
    expect undo_messages(tab) == ["“Barn”", "“Cellar”"]
    for link in ["Your rooms", "Requests", "Find a room"] { tab.click(link) }

    tab.click(css(".toast:last-child button", text: "Undo"))
    expect card_titles(tab) == ["Cellar", "Attic"] and undo_messages(tab) == ["“Barn”"]
    wait(700ms)
    tab.click("Undo")
    expect card_titles(tab) == ["Cellar", "Barn", "Attic"] and undo_messages(tab).is_empty()
  })
}

test "a wider screen shows every Undo, until it's made narrow" {
  set_time_limit(2m)
  width = each(641, 768, 1280)
  play(() => {
    tab = hide_four_of_five(width)
    expect undo_messages(tab) == ["“Barn”", "“Cellar”", "“Den”", "“Farm”"]
    tab.resize(390, 800)
    expect undo_messages(tab) == ["“Barn”", "“Cellar”"] and is_nav_clear(tab)
  })
}

test "the panel folds at the same width at which Undos are limited" {
  set_time_limit(2m)
  (width, is_phone) = each((640, true), (641, false))
  play(() => {
    tab = seeker("Sam", refuses: [:cats, :dogs, :other_pets, :smoking_indoors, :daily_guests])
      .open_tab("/")
    tab.resize(width, 800)
    for label in ["Cats", "Dogs", "Other pets"] {
      tab.click("Drop {label}")
      wait(700ms)
    }

    expect tab.is_visible("Show all 2 dealbreakers") == is_phone
    expect tab.count(css(".toast")) == if is_phone { 2 } else { 3 }
  })
}
