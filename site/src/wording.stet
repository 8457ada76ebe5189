// How amounts and dates are put.
import locale
import time
import ../../share/fields { currency }

// This is read once, since markup can't ask the clock.
var opened_at = Clock.now()

pub fn price(amount: Int) -> Text { locale.money(amount, currency, decimals: 0) }

pub view Price(amount: Int) { {price(amount)} }

// A date that has come already is just "now".
pub view Starting(day: time.Date) {
  today = locale.local_date(@opened_at) else time.date(@opened_at)

  if day <= today { "now" } else { "from {locale.date(day)}" }
}

// Says that a need-by date is in the past, if it is, even on a screen that was left open.
pub view Passed(day: time.Date) {
  var now = Clock.now()

  task follow_clock {
    loop {
      await sleep(1m)
      @now = Clock.now()
    }
  }

  if day < (locale.local_date(@now) else time.date(@now)) {
    <small class="passed warning">"{locale.date(day)} has passed."</small>
  }
}
