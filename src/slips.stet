// Out of habit, people type their number or their address where others can read it. This catches
// the plain cases, and isn't meant to stop someone who's determined to tell.
import calls
import text_search
import unicode
import ../share/fields { digits_in }
import ./access { OwnDetails }

// A number is often written without its country and area codes, which leaves this many digits.
const local_digits = 7

// A shorter piece of an address, such as "2 Park", may well mean something else.
const shortest_street = 8

// A part of an address that has one of these, such as "2nd Floor", doesn't say where it is.
const unit_words: [Str] = ["apartment", "apt", "flat", "floor", "room", "suite", "unit"]

const zip_digits = 5

pub fn check_no_details(text: Str, saved: OwnDetails) {
  if saved.phone is some(phone) { check_no_phone(text, phone) }
  for contact in saved.contacts {
    check_no_address(text, contact.address)
    check_no_phone(text, contact.phone)
  }
}

// Any of the digits may be the local number, since an extension or a second number may follow it.
pub fn check_no_phone(text: Str, phone: Str) {
  (written, digits) = (words_in(text).join(""), digits_in(phone))
  for end in local_digits..=digits.size {
    if not written.bytes.contains(digits[end - local_digits..end]) { continue }
    fail calls.invalid(
      "Take your number out of what you wrote. It's shared once a request is accepted."
    )
  }
}

pub fn check_no_address(text: Str, address: Str) {
  written = text_search.fold(words_in(text).join(" "))
  street = streets_in(address).first_where(it => written.contains(text_search.fold(it))) else return
  fail calls.invalid(
    "Take “{street}” out of what you wrote. It's shared once you accept a request."
  )
}

// The pieces of an address that would give it away.
fn streets_in(address: Str) -> List<Text> {
  var streets = List<Text>()

  // A street that's between commas can have its number anywhere, as in "Calle Luna 14".
  parts = address.split(',').list().map(part => words_in(part))
  if parts.first_where(part => may_be_a_street(part)) is some(part) { streets.push(part.join(" ")) }

  // Any number may be the house's, so each is taken with the words that follow it.
  words = words_in(address)
  for start, number in words {
    if not is_house_number(number) { continue }
    for last in start + 1..words.size {
      street = words[start..last + 1].join(" ")
      if street.size < shortest_street { continue }
      streets.push(street)
      break
    }
  }

  streets
}

fn may_be_a_street(words: [Text]) -> Bool {
  words.join(" ").size >= shortest_street
    and words.any(word => not digits_in(word).is_empty())
    and not words.any(
      word => unit_words.has(word.lower_ascii()) or digits_in(word).size == zip_digits
    )
}

// "14" and "221B" are, but not "2nd".
fn is_house_number(word: Str) -> Bool { digits_in(word).size >= max(1, word.size - 1) }

fn words_in(text: Str) -> List<Text> {
  unicode
    .split_where(text, char => not unicode.is_word_char(char))
    .filter(word => not word.is_empty())
    .map(word => Text(word))
}
