// How amounts and dates are put.
import locale
import time
import ../../share/fields { currency }

// This is read once, since markup can't ask the clock.
var opened_at = Clock.now()

pub view Price(amount: Int) { {locale.money(amount, currency, decimals: 0)} }

// A date that has come already is just "now".
pub view Starting(day: time.Date) {
  today = locale.local_date(@opened_at) else time.date(@opened_at)

  if day <= today { "now" } else { "from {locale.date(day)}" }
}
