// Out of habit, people type their number or their address where others can read it. This catches
// the plain cases, and isn't meant to stop someone who's determined to tell.
import calls
import text_search
import ../share/fields { digits_in }
import ./access { OwnDetails }

// A number is often written without its country and area codes, which leaves this many digits.
const local_digits = 7

// A shorter part of an address, such as "Flat 12", doesn't say where it is.
const shortest_street = 8

const phone_punctuation = ascii_set(" -.()/")

pub fn check_no_details(text: Str, saved: OwnDetails) {
  if saved.phone is some(phone) { check_no_phone(text, phone) }
  for contact in saved.contacts {
    check_no_address(text, contact.address)
    check_no_phone(text, contact.phone)
  }
}

pub fn check_no_phone(text: Str, phone: Str) {
  digits = digits_in(phone)
  local_number = digits[max(0, digits.size - local_digits)..]
  if text.bytes.filter(byte => not phone_punctuation.has(byte)).contains(local_number) {
    fail calls.invalid(
      "Take your number out of what you wrote. It's shared once a request is accepted."
    )
  }
}

pub fn check_no_address(text: Str, address: Str) {
  parts = address.split(',').list().map(part => Text(part.trim()))
  street = parts.first_where(
    part => part.size >= shortest_street and not digits_in(part).is_empty()
  ) else return
  if text_search.contains(text, street) {
    fail calls.invalid(
      "Take “{street}” out of what you wrote. It's shared once you accept a request."
    )
  }
}
