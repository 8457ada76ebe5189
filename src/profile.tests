import test_tabs { BrowserTab, css, open_tab }
import server/scenarios
import ./account { join_by_form, joined }
import ./cast { describe, lifestyle, profile_of, seeker }
import ./main { play }

fn fill_in_all_but_quiet_hours(tab: BrowserTab) {
  for answer in [
    "Bringing no pets", "Cats", "Dogs", "Smoking indoors", "Non-smoker", "Guests most weeks",
  ] {
    tab.click("Answer: {answer}")
  }

  tab.click("Dealbreaker: Smoking indoors")
  tab.type("About you", "A nurse who bakes.")
  tab.type("Monthly budget", "850")
  tab.type("Moving from", "2027-04-01")
  tab.type("Phone", "555-0101")
}

test "a newcomer describes themselves, and can't skip a question" with scenarios, test_tabs {
  play(() => {
    sam = joined("Sam")
    tab = sam.open_tab("/profile")
    fill_in_all_but_quiet_hours(tab)
    tab.click("Save and see rooms")
    expect tab.has_text(css("form"), "Answer all four questions.")
    expect sam.send(Server.profile.mine()) is none

    tab.click("Answer: Quiet by 10 pm")
    tab.click("Save and see rooms")
    saved = profile_of(sam)
    expect saved.lifestyle == lifestyle(has: [:cats, :dogs], refuses: [:smoking_indoors])
    expect saved.introduction.budget == 850 and saved.phone == "555-0101" and saved.is_listed
  })
}

test "a visitor is welcomed, and is asked what brings them once they've joined"
    with scenarios, test_tabs {
  play(() => {
    tab = open_tab("/")
    expect tab.is_visible("Find a home that you can both live with.")
    join_by_form(tab, "sam")
    tab.click("Describe yourself")
    expect tab.address() == "/profile"
    tab.click("Sign out")
    expect tab.is_visible("Sign in")
  })
}

test "a saved profile comes back, and a mistake in it is explained" with scenarios, test_tabs {
  play(() => {
    tab = seeker("Sam", has: [:cats], refuses: [:dogs]).open_tab("/profile")
    expect tab.is_checked("Answer: Cats") and not tab.is_checked("Answer: Dogs")
    expect tab.is_checked("Dealbreaker: Dogs") and not tab.is_checked("Dealbreaker: Cats")
    tab.type("Phone", "555")
    tab.click("Save and see rooms")
    expect tab.is_visible("Enter a phone number of 7 to 15 digits.")
  })
}

test "a profile that's half written survives a reload" with scenarios, test_tabs {
  is_new = each(true, false)
  play(() => {
    sam = if is_new { joined("Sam") } else { seeker("Sam") }
    tab = sam.open_tab("/profile")
    fill_in_all_but_quiet_hours(tab)
    tab.reload()
    expect tab.value("About you") == "A nurse who bakes."
    tab.click("Answer: No quiet hours")
    tab.click("Save and see rooms")
    expect profile_of(sam).lifestyle
      == lifestyle(has: [:cats, :dogs, :no_quiet_hours], refuses: [:smoking_indoors])
  })
}

test "the server refuses a profile that skips a question" with scenarios {
  play(() => {
    sam = seeker("Sam")
    saved = some(profile_of(sam))
    call = Server.profile.save(Edit.of(saved, saved))
    reply = sam.post(call.path, call.body.replace(`"no_smoking",`, ""))
    expect reply.status() == 400 and reply.contains("Answer all four questions.")
  })
}

test "a blank form that was left open can't overwrite a profile" with scenarios {
  play(() => {
    sam = seeker("Sam", has: [:cats])
    expect describe(sam, "Sam") fails e and e.code == "changed_elsewhere"
    expect profile_of(sam).lifestyle == lifestyle(has: [:cats])
  })
}
