// These call the server directly, as anyone could. inbox.tests goes through the page.
import tasks
import server/scenarios { anonymous, checkpoint, kill, start, wait }
import ./account { joined, signed_in }
import ./cast {
  accept_first, ask_about, change_profile, change_room, decline_first, delete_room, first_received,
  first_sent, lifestyle, list_room, mail_to, seeker, withdraw_first,
}
import ./main { play }
import ./profile
import ./hosting

with scenarios

test "a request can't be accepted once either side's answers or dealbreakers rule it out" {
  change = each("seeker's answer", "seeker's dealbreaker", "host's answer", "host's dealbreaker")
  play(() => {
    (hana, sam) = (joined("Hana"), seeker("Sam", refuses: [:dogs]))
    attic = list_room(hana, "Attic", refuses: [:cats])
    ask_about(sam, attic)
    as_it_was = Seen.of(first_received(hana))
    match change {
      "seeker's answer" => change_profile(sam, it => it.lifestyle = lifestyle(has: [:cats]))
      "seeker's dealbreaker" => sam.send(Server.profile.set_dealbreaker(:weekly_guests, true))
      "host's answer" => change_room(hana, attic, it => it.lifestyle = lifestyle(has: [:dogs]))
      else => hana.send(Server.hosting.set_dealbreaker(attic, :weekly_guests, true))
    }

    expect hana.send(Server.requests.accept(as_it_was)) fails e
      and e.message.contains("rule it out")
    expect accept_first(hana) fails e and e.message.contains("rule it out")
    expect first_sent(sam).standing is :ruled_out(_)
  })
}

test "a host isn't held to answers that they haven't seen, even ones that still fit" {
  play(() => {
    (hana, sam) = (joined("Hana"), seeker("Sam"))
    ask_about(sam, list_room(hana, "Attic"))
    as_it_was = Seen.of(first_received(hana))
    change_profile(sam, it => it.lifestyle = lifestyle(has: [:dogs]))
    expect hana.send(Server.requests.accept(as_it_was)) fails e and e.code == "changed_elsewhere"
    accept_first(hana)
  })
}

test "nobody can ask about a room that the board doesn't offer them" {
  play(() => {
    (hana, sam) = (seeker("Hana"), seeker("Sam", has: [:cats]))
    attic = list_room(hana, "Attic")
    aviary = list_room(hana, "Aviary", refuses: [:cats])
    expect ask_about(sam, aviary) fails e and e.message.contains("rule this room out")
    expect ask_about(hana, attic) fails e and e.message == "This is your own room."
    expect ask_about(joined("New"), attic) fails e and e.message.contains("Describe yourself")
    expect ask_about(anonymous(), attic) fails e and e.kind is :signed_out
    hana.send(Server.hosting.set_listed(attic, false))
    expect ask_about(sam, attic) fails e and e.message.contains("no longer on the board")
  })
}

test "a seeker can ask again after withdrawing, but not after being declined" {
  play(() => {
    (hana, sam) = (joined("Hana"), seeker("Sam"))
    attic = list_room(hana, "Attic")
    ask_about(sam, attic)
    expect ask_about(sam, attic) fails e and e.message.contains("already asked")
    late_withdrawal = Server.requests.withdraw(Seen.of(first_sent(sam)))
    withdraw_first(sam)
    expect accept_first(hana) fails e and e.message == "Sam has withdrawn this request."

    wait(1s)
    ask_about(sam, attic)
    expect sam.send(late_withdrawal) fails e and e.code == "changed_elsewhere"
    decline_first(hana)
    expect accept_first(hana) fails e and e.message.contains("already answered")
    expect withdraw_first(sam) fails e and e.message == "Hana has already declined."
    expect ask_about(sam, attic) fails e and e.message.contains("can't ask about this room again")
  })
}

test "a seeker's later moves stop an acceptance from an old card, but not a decline" {
  play(() => {
    (hana, sam, since) = (joined("Hana"), seeker("Sam", has: [:dogs]), checkpoint())
    attic = list_room(hana, "Attic")
    sam.send(Server.requests.ask(attic, "One"))
    card = Seen.of(first_received(hana))
    withdraw_first(sam)
    change_profile(sam, it => it.lifestyle = lifestyle())
    sam.send(Server.requests.ask(attic, "Two"))

    expect hana.send(Server.requests.accept(card)) fails e and e.code == "changed_elsewhere"
    hana.send(Server.requests.decline(card))
    expect first_sent(sam).standing is :declined and mail_to("Sam", since).size == 1
  })
}

test "a decline is mailed unless the request stands withdrawn, whatever its card showed" {
  asks_again = each(true, false)
  play(() => {
    (hana, sam, since) = (joined("Hana"), seeker("Sam"), checkpoint())
    attic = list_room(hana, "Attic")
    ask_about(sam, attic)
    var card = first_received(hana)
    withdraw_first(sam)
    if asks_again {
      card = first_received(hana)
      ask_about(sam, attic)
    }

    hana.send(Server.requests.decline(Seen.of(card)))
    expect first_sent(sam).standing is :declined
    expect mail_to("Sam", since).size == if asks_again { 1 } else { 0 }
  })
}

test "a card that doesn't show an acceptance can't end one" {
  shows_withdrawn = each(true, false)
  play(() => {
    (hana, sam) = (joined("Hana"), seeker("Sam"))
    attic = list_room(hana, "Attic")
    ask_about(sam, attic)
    if shows_withdrawn { withdraw_first(sam) }
    declining = Server.requests.decline(Seen.of(first_received(hana)))
    if shows_withdrawn { ask_about(sam, attic) }
    accept_first(hana)
    expect hana.send(declining) fails e and e.code == "changed_elsewhere"
  })
}

test "a late press doesn't end a newer acceptance" {
  play(() => {
    (hana, sam) = (joined("Hana"), seeker("Sam"))
    attic = list_room(hana, "Attic")
    ask_about(sam, attic)
    accept_first(hana)
    declining = Server.requests.decline(Seen.of(first_received(hana)))
    withdrawal = Server.requests.withdraw(Seen.of(first_sent(sam)))
    withdraw_first(sam)
    wait(1s)
    ask_about(sam, attic)
    accept_first(hana)
    expect hana.send(declining) fails e and e.code == "changed_elsewhere"
    expect sam.send(withdrawal) fails e and e.code == "changed_elsewhere"
  })
}

test "neither the seeker, a stranger nor an admin can answer for the host" {
  play(() => {
    (hana, sam) = (joined("Hana"), seeker("Sam"))
    ask_about(sam, list_room(hana, "Attic"))
    seen = Seen.of(first_received(hana))
    for caller in [copy sam, seeker("Mal"), signed_in("admin")] {
      expect caller.send(Server.requests.accept(seen)) fails e and e.kind is :not_found
      expect caller.send(Server.requests.decline(seen)) fails e and e.kind is :not_found
    }

    withdrawal = Server.requests.withdraw(Seen.of(first_sent(sam)))
    expect hana.send(withdrawal) fails e and e.kind is :not_found
  })
}

test "of an acceptance and a withdrawal at the same moment, just one takes effect" {
  play(() => {
    (hana, sam) = (joined("Hana"), seeker("Sam"))
    ask_about(sam, list_room(hana, "Attic"))
    acceptance = Server.requests.accept(Seen.of(first_received(hana)))
    withdrawal = Server.requests.withdraw(Seen.of(first_sent(sam)))
    simulate(only: [], () => {
      worked = tasks.map_index(2, i => {
        reply = if i == 0 { hana.post_call(acceptance) } else { sam.post_call(withdrawal) }
        reply.status() == 200
      })

      expect worked[0] != worked[1]
      expect first_sent(sam).standing == if worked[0] { :accepted } else { :withdrawn }
    })
  })
}

test "a decline takes effect though the seeker withdraws and asks again at the same moment" {
  play(() => {
    (hana, sam) = (joined("Hana"), seeker("Sam"))
    attic = list_room(hana, "Attic")
    ask_about(sam, attic)
    declining = Server.requests.decline(Seen.of(first_received(hana)))
    withdrawal = Server.requests.withdraw(Seen.of(first_sent(sam)))
    simulate(only: [], () => {
      statuses = tasks.map_index(3, i => match i {
        0 => hana.post_call(declining).status()
        1 => sam.post_call(withdrawal).status()
        else => sam.post_call(Server.requests.ask(attic, "Again")).status()
      })

      expect statuses[0] == 200 and first_sent(sam).standing is :declined
    })
  })
}

test "of two declines at the same moment, just one takes effect" {
  play(() => {
    (hana, sam) = (joined("Hana"), seeker("Sam"))
    ask_about(sam, list_room(hana, "Attic"))
    declining = Server.requests.decline(Seen.of(first_received(hana)))
    simulate(only: [], () => {
      statuses = tasks.map_index(2, _ => hana.post_call(declining).status())
      expect statuses.sorted() == [200, 400]
    })
  })
}

test "a request outlasts a restart and the room's listing, but not the room" {
  play(() => {
    (hana, sam) = (joined("Hana"), seeker("Sam"))
    attic = list_room(hana, "Attic")
    same_call = sam.with_header("idempotency-key", "first-request")
    ask_about(same_call, attic)
    kill()
    start([])
    ask_about(same_call, attic)
    hana.send(Server.hosting.set_listed(attic, false))
    accept_first(hana)
    delete_room(hana, attic)
    expect sam.send(Server.inbox.sent()).is_empty()
  })
}
