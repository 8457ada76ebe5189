// Leaving the page while Undo is offered.
import test_tabs { BrowserTab }
import server/scenarios { wait }
import ./account { joined }
import ./board { card_titles }
import ./cast { list_room, seeker }
import ./main { play }

with scenarios, test_tabs

fn was_warned(tab: BrowserTab) -> Bool {
  tab.browser_messages().has("Leave site?") or tab.screen().contains("may not have been saved")
}

test "a reload after a saved hide asks nothing and gives no warning" {
  play(() => {
    hana = joined("Hana")
    for title in ["Attic", "Barn"] { list_room(hana, title) }
    tab = seeker("Sam").open_tab("/")
    tab.click("Not for me: Barn")
    wait(3s)
    expect tab.is_visible("Undo")
    tab.reload()
    expect not was_warned(tab) and card_titles(tab) == ["Attic"]
  })
}

test "signing out after a saved Drop takes no time" {
  play(() => {
    tab = seeker("Sam", refuses: [:dogs]).open_tab("/")
    tab.click("Drop Dogs")
    wait(3s)
    expect tab.is_visible("Undo")
    tab.click("Sign out")
    wait(500ms)
    expect tab.is_visible("Create an account") and not was_warned(tab)
  })
}

test "leaving still warns of a hide or an Undo that wasn't confirmed" {
  is_undo = each(false, true)
  play(() => {
    list_room(joined("Hana"), "Barn")
    tab = seeker("Sam").open_tab("/")
    if is_undo { tab.click("Not for me: Barn") }
    tab.set_network(:offline)
    tab.click(if is_undo { "Undo" } else { "Not for me: Barn" })
    wait(3s)
    tab.reload()
    expect tab.browser_messages() == ["Leave site?"]
  })
}
