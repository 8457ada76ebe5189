import server/scenarios
import ./account { joined }
import ./cast { change_profile, change_room, list_room, seeker }
import ./main { play }
import ./requests

test "a number is noticed however it's punctuated, and other numbers are let through" {
  expect check_no_phone(each("Call 555 0142!", "(503) 555.0142"), "+1 503-555-0142") fails _
  check_no_phone("From 2027-03-01, at 555 a month", "+1 503-555-0142")
}

test "a number that's saved with an extension is noticed without it" {
  expect check_no_phone("Call 503-555-0142", "503-555-0142 ext. 12") fails _
}

test "any number is noticed, whatever is saved beside it or typed between its digits" (seed: u32) {
  digits = (Int(seed) % 10_000_000).zero_pad(7)
  (exchange, line) = (digits.bytes[..3].utf8_lossy(), digits.bytes[3..].utf8_lossy())
  before = each("", "+1 (503) ", "555-0777 or ")
  after = each("", " x12", " after 6", " / 555-0777")
  gap = each("", "-", " . ", "\u{a0}", "\u{2011}", "–", "\n")
  expect check_no_phone("Call {exchange}{gap}{line}.", "{before}{exchange}-{line}{after}") fails _
}

test "a street with its number is noticed, and the rest of an address is let through" {
  address = "Flat 2, 14 Alder Road, Portland"
  expect check_no_address("We're at 14 ALDER ROAD.", address) fails _
  check_no_address("Flat 2 is off Alder Road, in Portland.", address)
}

test "a street is noticed after an apartment's number, or in an address with no commas" {
  address = each("Apartment 12, 14 Alder Road, Portland", "14 Alder Road Portland OR 97201")
  expect check_no_address("We're at 14 Alder Road.", address) fails _
}

test "just the street is refused, however the address is laid out" {
  street = each("14 Alder Road", "9 Elm St", "221B Baker Street", "350 5th Avenue", "10 Broadway")
  unit = each("Flat 2", "Apartment 12", "2nd Floor", "Unit 1204", "#3")
  town = each("Portland", "Portland, OR 97201")
  parts: List<Text> =
    each([street], [street, town], [unit, street], [unit, street, town], [street, unit, town])
  address = parts.join(each(", ", " ", " - "))
  expect check_no_address("We're at {street}, by the park.", address) fails _
  check_no_address("{unit} has 2 beds, and is 14 minutes from {town}.", address)
}

test "a street is noticed if it's shortened or has its number last, and a ZIP code isn't one" {
  expect check_no_address("We're at 14 Alder Rd.", each("14 Alder Road", "14, Alder Road")) fails _
  expect check_no_address("We're at Calle Luna 14.", "Apartment 3, Calle Luna 14, San Juan") fails _
  check_no_address("Portland 97201", "Rose Cottage, Portland 97201")
}

test "nothing that's read before an acceptance can have its writer's details" with scenarios {
  play(() => {
    (hana, sam) = (joined("Hana"), seeker("Sam"))
    expect list_room(hana, "Room at 14 Alder Road") fails e
      and e.message.contains("“14 Alder Road”")
    attic = list_room(hana, "Attic")
    expect change_room(hana, attic, it => it.details.description = "Call 555 0199") fails e
      and e.message.contains("your number")
    expect change_profile(sam, it => it.introduction.about = "Call 555 0101") fails e
      and e.message.contains("your number")
    expect sam.send(Server.requests.ask(attic, "Call 555 0101")) fails e
      and e.message.contains("your number")
  })
}

test "that goes for the details that they saved with another room, or their profile"
    with scenarios {
  slip = each("Call 555 0101", "Call 555 0777", "I'm leaving 9 Birch Lane")
  play(() => {
    (hana, sam) = (joined("Hana"), seeker("Sam"))
    (attic, shed) = (list_room(hana, "Attic"), list_room(sam, "Shed"))
    change_room(sam, list_room(sam, "Loft"), room => {
      room.address = "9 Birch Lane"
      room.phone = "555-0777"
    })

    refusal = "out of what you wrote"
    expect list_room(sam, slip) fails e and e.message.contains(refusal)
    expect change_room(sam, shed, it => it.details.description = slip) fails e
      and e.message.contains(refusal)
    expect change_profile(sam, it => it.introduction.about = slip) fails e
      and e.message.contains(refusal)
    expect sam.send(Server.requests.ask(attic, slip)) fails e and e.message.contains(refusal)
    list_room(hana, slip)
  })
}
