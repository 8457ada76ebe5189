import calls { Edit, Seen }
import server/scenarios {
  Checkpoint, TestClient, checkpoint, kill, last_as_reply, set_peer, start, wait,
}
import ./account { joined }
import ./board
import ./cast {
  accept_first, ask_about, decline_first, delete_room, list_room, mail_to, seeker, seeker_id,
  withdraw_first,
}
import ./hosting { Listing }
import ./inbox
import ./invitations
import ./main { play }
import ./new_address { AddressChoice }
import ./rows { Request, Status }

test "each side is mailed the other's moves, with nothing but a link" with scenarios {
  play(() => {
    (hana, sam, since) = (joined("Hana"), seeker("Sam"), checkpoint())
    attic = list_room(hana, "Attic")
    sam_id = seeker_id(hana, attic, "Sam")
    for _ in 0..2 { hana.send(Server.invitations.invite(attic, sam_id)) }
    ask_about(sam, attic)
    expect mail_to("Hana", since)
      == ["Someone has asked about your room.\n\nhttps://app.example/requests\n"]

    accept_first(hana)
    wait(10s)
    decline_first(hana)
    expect mail_to("Sam", since).map(text => Text(text.lines()[0])) == [
      "A host has invited you to ask about their room.",
      "Your request was accepted.",
      "Your request was declined.",
    ]
  })
}

test "asking and withdrawing over and over doesn't fill a host's mailbox" with scenarios {
  play(() => {
    (hana, sam, since) = (joined("Hana"), seeker("Sam"), checkpoint())
    attic = list_room(hana, "Attic")
    for _ in 0..3 {
      ask_about(sam, attic)
      withdraw_first(sam)
    }

    expect mail_to("Hana", since).size == 1
    wait(25h)
    ask_about(sam, attic)
    expect mail_to("Hana", since).size == 2
  })
}

fn invite_everyone(host: TestClient) {
  for room in host.send(Server.hosting.mine()) {
    for found in host.send(Server.board.seekers(room.id)).seekers {
      if not found.has_asked {
        host.send(Server.invitations.invite(room.id, found.seeker.id))
      }
    }
  }
}

fn delete_newest_room(host: TestClient) {
  if host.send(Server.hosting.mine()).last() is some(room) { delete_room(host, room.id) }
}

test "inviting to one new room after another doesn't fill a seeker's mailbox" with scenarios {
  play(() => {
    (hana, ivo, sam, since) = (joined("Hana"), joined("Ivo"), seeker("Sam"), checkpoint())
    for _ in 0..3 {
      delete_newest_room(hana)
      list_room(hana, "Attic")
      invite_everyone(hana)
    }

    expect mail_to("Sam", since).size == 1
    expect sam.send(Server.board.rooms()) is some(found) and found.rooms[0].is_invited

    list_room(ivo, "Shed")
    invite_everyone(ivo)
    expect mail_to("Sam", since).size == 2

    for expected in [2, 3] {
      wait(13h)
      list_room(hana, "Loft")
      invite_everyone(hana)
      expect mail_to("Sam", since).size == expected
    }
  })
}

type Move = invite_to_new_room | delete_room | ask | withdraw | accept | decline
type Moves = List<Move> where it.size <= 12

test "whatever one member does in a day, another isn't mailed the same news twice" (moves: Moves)
    with scenarios {
  set_time_limit(2m)
  play(() => {
    (mal, sam) = (seeker("Mal"), seeker("Sam"))
    (attic, since) = (list_room(sam, "Attic"), checkpoint())
    ask_about(sam, list_room(mal, "Cellar"))
    for move in moves {
      // A move that's refused is just one more that sends no mail.
      _ = make_move(mal, move, attic) catch _ {}
    }

    mails = mail_to("Sam", since)
    expect mails.all(text => mails.count(other => other == text) == 1)
  })
}

fn make_move(member: TestClient, move: Move, wanted_room_id: Str) {
  has_asked = not member.send(Server.inbox.sent()).is_empty()
  is_asked = not member.send(Server.inbox.received()).is_empty()
  match move {
    :invite_to_new_room => {
      list_room(member, "Shed")
      invite_everyone(member)
    }
    :delete_room => delete_newest_room(member)
    :ask => ask_about(member, wanted_room_id)
    :withdraw => if has_asked { withdraw_first(member) }
    :accept => if is_asked { accept_first(member) }
    :decline => if is_asked { decline_first(member) }
  }
}

test "a request is declined only once, so its seeker is mailed only once" with scenarios {
  play(() => {
    (hana, sam, since) = (joined("Hana"), seeker("Sam"), checkpoint())
    ask_about(sam, list_room(hana, "Attic"))
    decline_first(hana)
    for _ in 0..2 {
      wait(10s)
      expect decline_first(hana) fails e and e.message == "You've already declined this request."
    }

    expect mail_to("Sam", since).size == 1
  })
}

test "no address, number or message reaches a mail or the log" with scenarios {
  play(() => {
    since = checkpoint()
    (hana, sam) = (joined("Hana"), seeker("Sam"))
    attic = list_room(hana, "Attic")
    sam_id = seeker_id(hana, attic, "Sam")
    hana.send(Server.invitations.invite(attic, sam_id))
    ask_about(sam, attic)
    accept_first(hana)
    decline_first(hana)
    expect list_room(hana, "Loft at 14 Alder Road") fails e and e.message.contains("Alder")
    expect mail_to("Sam", since).size == 3
    for secret in ["Alder", "555-0199", "555-0101", "May I see it?"] {
      expect since.places_reached(secret).is_empty()
    }
  })
}

// ## A relay that's in trouble

const accepted = "Your request was accepted"
const declined = "Your request was declined"

fn subjects_to(name: Str, since: Checkpoint) -> List<Text> {
  since.outgoing_calls("MAIL {name}@example.com").map(sent => sent.header("subject"))
}

fn decline_by_moving(host: TestClient, room_id: Str) {
  saved = host.send(Server.hosting.listing(room_id))
  change = Edit.of(saved, Listing { ..saved, address: "{saved.address}, rear" })
  named_ids = host.send(Server.inbox.received()).map(it => it.seeker_id)
  choice = AddressChoice { named_ids, shows_address: false }
  _ = host.send(Server.hosting.update(room_id, change, choice))
}

type Ending = by_declining | after_a_restart | by_moving

test "an acceptance that the relay put off is mailed only if it still stands" with scenarios {
  ending = each(Ending.by_declining, :after_a_restart, :by_moving)
  play(() => {
    (hana, sam, tess) = (joined("Hana"), seeker("Sam"), seeker("Tess"))
    (attic, barn) = (list_room(hana, "Attic"), list_room(hana, "Barn"))
    ask_about(tess, barn)
    ask_about(sam, attic)
    wait(10s)
    set_peer("smtp", :status(451))
    for _ in 0..2 { accept_first(hana) }
    wait(30s)
    set_peer("smtp", :ok)
    since = checkpoint()
    if ending is :after_a_restart {
      kill()
      start([])
    }

    wait(15s)
    if ending is :by_moving { decline_by_moving(hana, attic) } else { decline_first(hana) }
    wait(1h)
    sams = subjects_to("Sam", since)
    expect sams == [declined] or sams == [accepted, declined]
    expect subjects_to("Tess", since) == [accepted]
  })
}

test "a decline isn't mailed while the relay is still taking its acceptance" with scenarios {
  play(() => {
    (hana, sam) = (joined("Hana"), seeker("Sam"))
    ask_about(sam, list_room(hana, "Attic"))
    wait(10s)
    since = checkpoint()
    set_peer("smtp", :slow(20s))
    accept_first(hana)
    wait(1s)
    set_peer("smtp", :ok)
    decline_first(hana)
    wait(15s)
    expect not subjects_to("Sam", since).has(declined)
    wait(1m)
    expect subjects_to("Sam", since) == [accepted, declined]
  })
}

type Sequel = nothing | decline | new_address | decline_and_delete | ask_again | accept_again

fn play_out(sequel: Sequel, host: TestClient, member: TestClient, room_id: Str) {
  if sequel is :decline | :decline_and_delete { decline_first(host) }
  if sequel is :decline_and_delete { delete_room(host, room_id) }
  if sequel is :new_address { decline_by_moving(host, room_id) }
  if sequel is :ask_again | :accept_again {
    withdraw_first(member)
    ask_about(member, room_id)
  }

  if sequel is :accept_again { accept_first(host) }
}

// Sam's acceptance for the barn stands throughout, and doesn't make one for the attic true.
test "whatever the relay and the two sides do, an acceptance is mailed only while it stands"
    with scenarios {
  set_time_limit(3m)
  sequel =
    each(Sequel.nothing, :decline, :new_address, :decline_and_delete, :ask_again, :accept_again)
  restarts = each(false, true)
  trouble = each(scenarios.PeerResponse.status(451), :down, :drop)
  play(() => {
    (hana, sam) = (joined("Hana"), seeker("Sam"))
    ask_about(sam, list_room(hana, "Barn"))
    accept_first(hana)
    attic = list_room(hana, "Attic")
    ask_about(sam, attic)
    wait(10s)
    set_peer("smtp", trouble)
    accept_first(hana)
    wait(30s)
    play_out(sequel, hana, sam, attic)
    if restarts { kill() }
    set_peer("smtp", :ok)
    since = checkpoint()
    if restarts { start([]) }
    wait(1h)

    subjects = subjects_to("Sam", since)
    expect subjects.has(accepted) == (sequel is :nothing | :accept_again)
    expect subjects.has(declined) == (sequel is :decline | :new_address | :decline_and_delete)
  })
}

test "an acceptance that an earlier release queued is mailed only if its seeker has one" (
  status: Status,
) {
  notice = json.decode<Notice>(`{"user_id": "sam", "news": "accepted"}`)
  var db = State {}
  db.requests.put(("attic", "sam"), Request { message: "Hi", status, asked_at: Moment.epoch() })
  db.requests.put(("attic", "tess"), Request {
    message: "Hi",
    status: :accepted,
    asked_at: Moment.epoch(),
  })

  expect notice.is_still_true(db) == (status is :accepted)
}
