import calls { Edit, Seen }
import server/access_test { Customer }
import server/scenarios { TestClient, anonymous }
import server/two_worlds
import ./account { joined, signed_in }
import ./cast {
  accept_first, add_photo, ask_about, decline_first, delete_room, list_room, listing, profile_of,
  seeker, seeker_id, telltale_upload, withdraw_first,
}
import ./hosting { Listing, OwnRoom }
import ./limits { Adjustment }
import ./main { play }
import ./people { invited }
import ./photos
import ./profile { Profile }
import ./hiding
import ./invitations
import ./requests

// This fails if a user can see or change what's another's, or use what's only for staff. It finds
// each export by itself. What the app is meant to share is listed here.
test "each route keeps users apart" with scenarios {
  set_time_limit(5m)
  access_test.run(play, set_up_users, [
    :shared("/_calls/account/join"),
    :shared("/_calls/reset/*"),
    :shared_reply("/_calls/board/rooms /_calls/board/seekers"),
    :shared("/_calls/room_page/get GET /photos/:room_id/:id"),
    :shared_input("/_calls/invitations/invite", "seeker_id"),
    :shared_input("/_calls/requests/ask", "room_id"),
    :shared_input("/_calls/hiding/hide", "room_id"),
  ])
}

// two_worlds can't make up arguments for these writes, so an outsider makes them in each scene.
fn make_own_writes(member: TestClient) {
  if member.send(Server.profile.mine()) is none { cast.describe(member, "Someone") }
  cast.change_profile(member, profile => profile.introduction.budget = 950)
  member.send(Server.profile.set_dealbreaker(:smoking_indoors, true))
  member.send(Server.profile.adjust(:money(false)))
  shed = list_room(member, "Shed")
  member.send(Server.hosting.adjust(shed, :money(true)))
  cast.change_room(member, shed, room => room.details.rent = 300)
  add_photo(member, shed)
  delete_room(member, shed)
  _ = invited("newcomer")  // This calls reset/set_password, which only works with a mailed code.
}

// Tries a host's writes on someone else's room. If `guess` were compared with what's saved, the
// refusal would say whether it's right.
fn meddle(outsider: TestClient, room: OwnRoom, guess: Listing) {
  expect outsider.send(Server.hosting.update(room.id, Edit.of(guess, guess))) fails _
  expect outsider.send(Server.hosting.adjust(room.id, :need_by(guess.limits.need_by, none))) fails _
  expect outsider.send(Server.photos.add(room.id, telltale_upload())) fails _
  expect outsider.send(Server.hosting.delete(Seen.of(room))) fails _
}

// The first test lets a `:shared` route send anything. This one plays a scene twice, changing only
// a secret, and fails if any route then sends an outsider something different.
test "only staff can tell what a member's email address is" with scenarios {
  set_time_limit(5m)
  two_worlds.run(play, worlds => {
    (admin, (bo, _)) = (signed_in("admin"), invited("bo"))
    _ = worlds.secretly_either(
      owner: admin,
      outsiders: [bo, anonymous()],
      () => admin.post_call(Server.people.invite("Ann", "ann@example.com", :member)),
      () => admin.post_call(Server.people.invite("Ann", "amy@example.com", :member)),
    )
    make_own_writes(bo)
    ask_about(bo, list_room(admin, "Attic"))
  })
}

test "nobody who hasn't been accepted can tell a room's address or number" with scenarios {
  set_time_limit(10m)
  two_worlds.run(play, worlds => {
    (hana, waiting, declined) = (joined("Hana"), seeker("Sam"), seeker("Tia"))
    attic = list_room(hana, "Attic")
    ask_about(declined, attic)
    accept_first(hana)
    decline_first(hana)

    outsiders = [copy waiting, declined, signed_in("admin"), anonymous()]
    shown = copy hana.send(Server.hosting.mine())[0]
    moved = Listing { ..listing("Attic"), address: "9 Birch Lane", phone: "555-0777" }
    _ = worlds.secretly(
      owner: hana,
      outsiders: outsiders,
      () => hana.post_call(Server.hosting.update(attic, Edit.of(listing("Attic"), moved))),
    )
    ask_about(waiting, attic)
    withdraw_first(waiting)
    waiting.send(Server.requests.ask(attic, "Is it 9 Birch Lane, on 555-0777?"))
    make_own_writes(waiting)
    for outsider in outsiders { meddle(outsider, shown, moved) }
  })
}

test "a host who hasn't accepted can't tell a seeker's number" with scenarios {
  set_time_limit(5m)
  two_worlds.run(play, worlds => {
    (hana, sam) = (joined("Hana"), seeker("Sam"))
    saved = profile_of(sam)
    change = Edit.of(some(saved), some(Profile { ..saved, phone: "555-0777" }))
    _ = worlds.secretly(
      owner: sam,
      outsiders: [copy hana, signed_in("admin")],
      () => sam.post_call(Server.profile.save(change)),
    )
    ask_about(sam, list_room(hana, "Attic"))
    decline_first(hana)
    ask_about(sam, list_room(hana, "Loft"))
    list_room(hana, "Is Sam on 555-0777?")
    make_own_writes(hana)
    hana.send(Server.hiding.hide(list_room(sam, "Sam's old room")))
  })
}

// The first test lets staff see everything.
test "neither another seeker nor an admin can tell that a request exists" with scenarios {
  set_time_limit(5m)
  two_worlds.run(play, worlds => {
    (hana, sam, tia) = (joined("Hana"), seeker("Sam"), seeker("Tia"))
    attic = list_room(hana, "Attic")
    _ = worlds.secretly(
      owner: sam,
      outsiders: [copy tia, signed_in("admin")],
      () => sam.post_call(Server.requests.ask(attic, "May I see it?")),
    )
    ask_about(tia, attic)
    ask_about(sam, list_room(tia, "Loft"))
    accept_first(tia)
    decline_first(tia)
    make_own_writes(tia)
  })
}

test "neither the host, another seeker nor an admin can tell that a room is hidden" with scenarios {
  set_time_limit(5m)
  two_worlds.run(play, worlds => {
    (hana, sam, tess) = (joined("Hana"), seeker("Sam"), seeker("Tess"))
    (barn, cellar) = (list_room(hana, "Barn"), list_room(hana, "Cellar"))
    _ = worlds.secretly(
      owner: sam,
      outsiders: [copy hana, copy tess, signed_in("admin")],
      () => sam.post_call(Server.hiding.hide(barn)),
    )
    sam_id = seeker_id(hana, barn, "Sam")
    for room_id in [copy barn, cellar] { hana.send(Server.invitations.invite(room_id, sam_id)) }
    tess.send(Server.hiding.hide(barn))
    ask_about(sam, barn)
    accept_first(hana)
    make_own_writes(hana)
  })
}

// Sam fits in both worlds. Zoe is ruled out in both, but for different reasons.
test "a seeker can't tell what a room's dealbreakers are" with scenarios {
  set_time_limit(5m)
  two_worlds.run(play, worlds => {
    (hana, sam, zoe) = (joined("Hana"), seeker("Sam"), seeker("Zoe", has: [:cats, :dogs]))
    attic = list_room(hana, "Attic")
    ask_about(zoe, attic)
    shown = copy hana.send(Server.hosting.mine())[0]
    _ = worlds.secretly_either(
      owner: hana,
      outsiders: [copy sam, zoe],
      () => hana.post_call(Server.hosting.set_dealbreaker(attic, :cats, true)),
      () => hana.post_call(Server.hosting.set_dealbreaker(attic, :dogs, true)),
    )
    ask_about(sam, attic)
    accept_first(hana)
    make_own_writes(sam)
    guess = listing("Attic", refuses: [:cats])
    meddle(sam, OwnRoom { ..shown, lifestyle: guess.lifestyle }, guess)
  })
}

// Likewise, the attic fits in both worlds, and the zoo in neither.
test "a host can't tell what a seeker's dealbreakers are" with scenarios {
  set_time_limit(5m)
  two_worlds.run(play, worlds => {
    (hana, sam) = (joined("Hana"), seeker("Sam"))
    ask_about(sam, list_room(hana, "Zoo", has: [:cats, :dogs]))
    _ = worlds.secretly_either(
      owner: sam,
      outsiders: [copy hana],
      () => sam.post_call(Server.profile.set_dealbreaker(:cats, true)),
      () => sam.post_call(Server.profile.set_dealbreaker(:dogs, true)),
    )
    ask_about(sam, list_room(hana, "Attic"))
    make_own_writes(hana)
    hana.send(Server.hiding.hide(list_room(sam, "Sam's old room")))
  })
}

// Sam fits in both worlds, unless he changes his own budget, which is meant to change his board.
// Zoe is ruled out in both, by her budget in one and her date in the other.
test "a seeker can't tell what a room's limits are" with scenarios {
  set_time_limit(5m)
  two_worlds.run(
    play,
    worlds => {
      (hana, sam, zoe) = (joined("Hana"), seeker("Sam"), seeker("Zoe"))
      cast.change_profile(zoe, profile => {
        profile.introduction.budget = 700
        profile.introduction.move_in = cast.day(5, 20)
      })

      attic = list_room(hana, "Attic")
      ask_about(zoe, attic)
      shown = copy hana.send(Server.hosting.mine())[0]
      _ = worlds.secretly_either(
        owner: hana,
        outsiders: [copy sam, zoe],
        () => hana.post_call(Server.hosting.adjust(attic, :money(true))),
        () => hana.post_call(Server.hosting.adjust(attic, :need_by(none, cast.day(5, 10)))),
      )
      ask_about(sam, attic)
      accept_first(hana)
      make_own_writes(sam)
      meddle(sam, shown, listing("Attic"))
    },
    except: ["POST /_calls/profile/adjust"],
  )
}

// List what a lower role may use after `except`, so that a route that's added later is refused too.
const only_for_admins = """
  /_calls/people/* except /_calls/people/list /_calls/people/invite /_calls/people/withdraw
  /_calls/people/set_disabled
  """

// This is called for each of two users, on one server. If the test can't make an export work, it
// prints a line to add here, and a release waits for that.
fn set_up_users(name: Str) -> Customer {
  (user, signed_out, admin) = (seeker(name), joined("old-{name}"), signed_in("admin"))
  expect signed_out.post("/_calls/sign_out", "").status() == 204
  ((clerk, clerk_id), (leaver, leaver_id)) =
    (invited("clerk-{name}"), invited("left-{name}", :staff))
  admin.send(Server.people.set_role(clerk_id, :staff))
  admin.send(Server.people.invite("new-{name}", "new-{name}@example.com", :member))

  // Each Customer is a host and their lodger, with one request accepted and one waiting.
  (lodger, lodger_id) = invited("lodger-{name}")
  cast.describe(lodger, "lodger-{name}")
  attic = list_room(user, "{name}'s attic")
  for change in [Adjustment.money(false), :amount(800, 800), :need_by(none, none)] {
    user.send(Server.hosting.adjust(attic, change))
  }

  for change in [Adjustment.money(false), :amount(900, 900), :need_by(none, none)] {
    user.send(Server.profile.adjust(change))
  }

  add_photo(user, attic)
  lodger.send(Server.hiding.hide(attic))
  user.send(Server.invitations.invite(attic, lodger_id))
  ask_about(lodger, attic)
  withdraw_first(lodger)
  ask_about(lodger, attic)
  accept_first(user)
  ask_about(lodger, list_room(user, "{name}'s loft"))
  Customer {
    people: [user, lodger],
    staff: [copy admin, copy clerk],  // They may see every user's data.
    staff_only: ["/_calls/people/*"],
    refused: [(signed_out, "/_calls/account/my_name"), (clerk, only_for_admins)],
    leavers: [(leaver, admin.new_call(Server.people.set_disabled(leaver_id, true)))],
  }
}
