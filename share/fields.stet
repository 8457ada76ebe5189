// What people can type. A form shows the message that follows each `where`.

// Every rent and budget on the board is in this currency.
pub const currency = "USD"

pub const max_photos = 6  // for each room

pub type MonthlyRent = Int where 1 <= it <= 100_000, "Enter a whole amount from 1 to 100,000."

pub type Description = Text
  where not it.is_blank() and it.char_count() <= 1_000,
    "Write something, in up to 1,000 characters."

pub type Title = Text
  where not it.is_blank() and it.char_count() <= 80, "Enter a title of up to 80 characters."

pub type Neighborhood = Text
  where not it.is_blank() and it.char_count() <= 60, "Enter a neighborhood of up to 60 characters."

pub type Address = Text
  where not it.is_blank() and it.char_count() <= 200, "Enter an address of up to 200 characters."

// The code of the refusal that makes the page ask a host who may see their new address.
pub const needs_address_choice = "needs_address_choice"

pub type Phone = Text where is_phone(it), "Enter a phone number of 7 to 15 digits."

pub fn digits_in(text: Str) -> List<u8> { text.bytes.filter(byte => byte.is_digit()) }

pub fn is_phone(text: Str) -> Bool { text.char_count() <= 30 and 7 <= digits_in(text).size <= 15 }

expect is_phone("+1 (503) 555-0142") and is_phone("5550142")
expect not is_phone("555014") and not is_phone("call me")

// What to dial, or none if the digits may not all be one number.
pub fn number_to_dial(phone: Str) -> Text? {
  first = try phone.bytes.find_where(byte => byte.is_digit())
  last = try phone.bytes.find_last_where(byte => byte.is_digit())
  if phone.bytes[first..last].any(byte => byte is 'a'..='z' | 'A'..='Z' | ',' | ';' | '/' | '#') {
    return none
  }

  phone.bytes.filter(byte => byte.is_digit() or byte == '+').utf8_lossy()
}

expect number_to_dial("+1 (503) 555-0142 (cell)") == "+15035550142"
expect number_to_dial(each("555-0142 x12", "555-0142 after 6", "555-0142 / 555-0777")) is none
