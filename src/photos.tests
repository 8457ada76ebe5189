import test_tabs { BrowserTab, css, in_row }
import server/backend { fake_user }
import server/scenarios { TestClient, anonymous, wait }
import ./account { joined }
import ./cast { add_photo, list_room, seeker, telltale_upload }
import ./hosting
import ./main { play }
import ./photo_cleaning {
  Decoy, frame_markers, frameless_jpeg, jpeg_of, plain_jpeg, plain_png, png_of, telltale_jpeg,
}

test "a photo reaches only those who fit, without its place or its name" with scenarios {
  play(() => {
    hana = joined("Hana")
    attic = list_room(hana, "Attic", refuses: [:cats])
    add_photo(hana, attic)
    path = "/photos/{attic}/{hana.send(Server.hosting.mine())[0].photo_ids[0]}"
    reply = seeker("Sam").get(path)
    expect reply.bytes() == plain_jpeg() and not reply.header_text.contains("Alder")
    expect seeker("Cat", has: [:cats]).get(path).status() == 404
    expect anonymous().get(path).status() == 401
  })
}

test "only its host adds photos to a room, and no more than six" with scenarios {
  play(() => {
    hana = joined("Hana")
    attic = list_room(hana, "Attic")
    expect add_photo(seeker("Sam"), attic) fails e and e.kind is :not_found
    for _ in 0..6 { add_photo(hana, attic) }
    expect add_photo(hana, attic) fails e and e.message == "A room can have up to 6 photos."
  })
}

const too_many_pixels = "Choose a photo of up to 25 million pixels."
const not_a_picture = "Choose a JPEG or PNG picture."

fn upload_of(bytes: [u8]) -> Upload<8_000_000> { Upload<8_000_000> { ..telltale_upload(), bytes } }

test "a photo of over 25 million pixels is refused, and so is one with no dimensions"
    with scenarios {
  play(() => {
    hana = joined("Hana")
    attic = list_room(hana, "Attic")
    for file in [plain_png(5_000, 5_000), plain_jpeg(5_712, 4_284)] {
      hana.send(Server.photos.add(attic, upload_of(file)))
    }

    for file in [plain_png(5_001, 5_000), plain_png(23_000, 23_000), plain_jpeg(8_000, 6_000)] {
      expect hana.send(Server.photos.add(attic, upload_of(file))) fails e
        and e.message == too_many_pixels
    }

    expect hana.send(Server.photos.add(attic, upload_of(frameless_jpeg()))) fails e
      and e.message == not_a_picture
    expect hana.send(Server.hosting.mine())[0].photo_ids.size == 2
  })
}

fn expect_verdict(file: [u8], width: i128, height: i128) {
  (hana, upload) = (fake_user("hana"), upload_of(file))
  if width == 0 or height == 0 {
    expect add(hana, "attic", upload) fails calls.CallError(e) and e.message == not_a_picture
  } else if width * height > 25_000_000 {
    expect add(hana, "attic", upload) fails calls.CallError(e) and e.message == too_many_pixels
  } else {
    _ = add(hana, "attic", upload)
  }
}

// These include the two that are either side of the limit.
fn heights_to_try(width: Int, drawn: Int) -> List<Int> {
  tallest = 25_000_000 / max(width, 1)
  [drawn, tallest, tallest + 1]
}

test "any PNG is taken just if it has up to 25 million pixels" (
  width: u32,
  drawn: u32,
  decoy: Decoy,
) {
  for height in heights_to_try(width, drawn) {
    expect_verdict(png_of(width, u32(height), decoy), width, height)
  }
}

test "any JPEG is taken just if it has up to 25 million pixels" (
  width: u16,
  drawn: u16,
  decoy: Decoy,
) {
  for height in heights_to_try(width, drawn).filter_map(it => u16.of(it)) {
    for marker in frame_markers {
      expect_verdict(jpeg_of(width, height, marker, decoy), width, height)
    }
  }
}

test "a host adds and removes photos while a seeker looks through them" with scenarios, test_tabs {
  play(() => {
    hana = joined("Hana")
    attic = list_room(hana, "Attic")
    hanas = hana.open_tab("/hosting/{attic}")
    hanas.add_file("bed.jpg", "image/jpeg", plain_jpeg())
    hanas.add_file("desk.jpg", "image/jpeg", telltale_jpeg())
    hanas.add_file("lease.txt", "text/plain", "The lease")
    hanas.drop_files(css(".drop-zone"), ["bed.jpg", "desk.jpg", "lease.txt"])
    wait(5s)
    expect hanas.has_text(css(".uploads"), "Choose a JPEG or PNG picture.")

    ids = copy hana.send(Server.hosting.mine())[0].photo_ids
    sams = seeker("Sam").open_tab("/")
    expect ids.size == 2
      and sams.attribute(css(".room-card img"), "src") == "/photos/{attic}/{ids[0]}"
    sams.click("Attic")
    sams.click("Show photo 2")
    expect sams.attribute(css(".stage img"), "src") == "/photos/{attic}/{ids[1]}"
    hanas.click("Remove photo 2")
    wait(5s)
    expect sams.attribute(css(".stage img"), "src") == "/photos/{attic}/{ids[0]}"
  })
}

// ## Photos that are chosen together

// Each photo is known by its width.
fn drop_together(tab: BrowserTab, widths: [u16]) {
  for width in widths {
    tab.add_file(
      "{width}.jpg",
      "image/jpeg",
      if width == 0 { concat(["The lease"]) } else { plain_jpeg(width) },
    )
  }

  names: List<Text> = widths.map(width => "{width}.jpg")
  tab.drop_files(css(".drop-zone"), names.map(name => name[..]))
}

fn saved_widths(host: TestClient) -> List<u16> {
  room = copy host.send(Server.hosting.mine())[0]
  room.photo_ids.filter_map(id => host.get("/photos/{room.id}/{id}").bytes().be16(9))
}

test "photos keep their order when the first is the slowest, and the first get the places"
    with scenarios, test_tabs {
  play(() => {
    hana = joined("Hana")
    tab = hana.open_tab("/hosting/{list_room(hana, "Attic")}")
    tab.set_network(:late_request(5s))
    drop_together(tab, [4, 0, 2, 3])
    wait(10s)
    expect saved_widths(hana) == [4, 2, 3] and tab.has_text(css(".uploads"), not_a_picture)

    tab.set_network(:late_request(5s))
    drop_together(tab, [8, 7, 6, 5])
    wait(10s)
    expect saved_widths(hana) == [4, 2, 3, 8, 7, 6]
    expect tab.has_text(css(".uploads li", showing: "5.jpg"), "A room can have up to 6 photos.")
  })
}

test "removing the first of six photos makes room, and the second is the cover"
    with scenarios, test_tabs {
  play(() => {
    hana = joined("Hana")
    attic = list_room(hana, "Attic")
    tab = hana.open_tab("/hosting/{attic}")
    drop_together(tab, [1, 2, 3, 4, 5, 6])
    wait(10s)
    tab.click("Remove photo 1")
    drop_together(tab, [7])
    wait(10s)
    expect saved_widths(hana) == [2, 3, 4, 5, 6, 7]

    sam = seeker("Sam")
    cover = sam.open_tab("/").attribute(css(".room-card img"), "src") else panic("it has no cover")
    expect sam.get(cover).bytes() == plain_jpeg(2)
  })
}

type Mishap = slow | resent | reply_lost | never_arrives | refused | canceled

test "whatever befalls one photo, the rest are saved in order" with scenarios, test_tabs {
  set_time_limit(5m)
  mishap = each(Mishap.slow, :resent, :reply_lost, :never_arrives, :refused, :canceled)
  unlucky: u16 = each(1, 2, 4)
  play(() => {
    hana = joined("Hana")
    tab = hana.open_tab("/hosting/{list_room(hana, "Attic")}")
    name: Text = "{unlucky}.jpg"
    match mishap {
      :slow => tab.set_network(:late_request(5s), only: name)
      :resent => tab.set_network(:lost_request(1), only: name)
      :reply_lost => tab.set_network(:lost_reply(1), only: name)
      :never_arrives => tab.set_network(:lost_request(100), only: name)
      :refused => tab.set_network(:late_request(5s))
      :canceled => tab.set_network(:late_request(5s))
    }

    chosen: List<u16> = [1, 2, 3, 4, 5]
    drop_together(tab, chosen.map(it => if it == unlucky and mishap is :refused { 0 } else { it }))
    if mishap is :canceled { tab.click(in_row(name, css("button", text: "Cancel"))) }
    wait(if mishap is :never_arrives { 2m } else { 20s })

    // Cancel comes too late for the first, which has all been sent.
    is_lost = mishap is :never_arrives | :refused or (mishap is :canceled and unlucky > 1)
    expect saved_widths(hana) == chosen.filter(it => it != unlucky or not is_lost)
  })
}

test "a photo that's tried again goes last" with scenarios, test_tabs {
  set_time_limit(2m)
  others: List<u16> = each([2, 3], [2, 3, 4, 5])
  play(() => {
    hana = joined("Hana")
    tab = hana.open_tab("/hosting/{list_room(hana, "Attic")}")
    tab.set_network(:offline)
    drop_together(tab, [1])
    wait(1m)
    tab.set_network(:late_request(5s))
    drop_together(tab, others)
    tab.click(css(".uploads button", text: "Try again"))
    wait(10s)
    expect saved_widths(hana) == others + [1]
  })
}

test "a photo that's waiting its turn can be canceled at once" with scenarios, test_tabs {
  play(() => {
    hana = joined("Hana")
    tab = hana.open_tab("/hosting/{list_room(hana, "Attic")}")
    tab.set_network(:late_request(5s))
    drop_together(tab, [1, 2, 3])
    tab.click(in_row("2.jpg", css("button", text: "Cancel")))
    expect tab.count(css(".uploads li")) == 2 and not tab.has_text(css(".uploads"), "2.jpg")
    wait(10s)
    expect saved_widths(hana) == [1, 3]
  })
}

test "a slow photo doesn't hold up another save, or a link" with scenarios, test_tabs {
  play(() => {
    hana = joined("Hana")
    tab = hana.open_tab("/hosting/{list_room(hana, "Attic")}")
    tab.set_network(:late_request(5s))
    drop_together(tab, [1, 2])
    tab.click("Take off the board")
    tab.click("Your rooms")
    expect tab.is_visible("Off the board") and saved_widths(hana).is_empty()
    wait(10s)
    expect saved_widths(hana) == [1, 2]
  })
}
