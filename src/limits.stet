// Setting the limits on money and dates. matching.stet says what they block.
import calls
import time
import ../share/fields { MonthlyRent }
import ./rows { Limits, Side }

// `start` is the writer's own date.
pub fn check_need_by(limits: Limits, start: time.Date, is_host: Bool = false) {
  claim fails == (limits.need_by is some(day) and day < start)

  if limits.need_by is some(day) and day < start {
    start_label = if is_host { "Available from" } else { "Moving from" }
    fail calls.invalid(
      "Your need-by date can't be before “{start_label}”.",
      field: "limits.need_by",
    )
  }
}

// What one press beside a limit saves. `from` is the figure that the presser last saw.
pub type Adjustment =
  | money(is_marked: Bool)
  | amount(from: MonthlyRent, to: MonthlyRent)
  | need_by(from: time.Date?, to: time.Date?)

pub fn adjusted(mine: Side, change: Adjustment) -> Side {
  claim succeeds == match change {
    :money(_) => true
    :amount(from, _) => from == mine.amount
    :need_by(from, to) => from == mine.limits.need_by and not (to is some(day) and day < mine.start)
  }

  claim if succeeds {
    identical(result, match change {
      :money(is_money_marked) => Side { ..mine, limits: Limits { ..mine.limits, is_money_marked } }
      :amount(_, amount) => Side { ..mine, amount }
      :need_by(_, need_by) => Side { ..mine, limits: Limits { ..mine.limits, need_by } }
    })
  }

  var changed = copy mine
  match change {
    :money(is_marked) => changed.limits.is_money_marked = is_marked
    :amount(from, to) => {
      if from != mine.amount {
        fail changed_since(if mine.is_host { "rent" } else { "budget" })
      }

      changed.amount = to
    }
    :need_by(from, to) => {
      if from != mine.limits.need_by { fail changed_since("need-by date") }
      changed.limits.need_by = to
      check_need_by(changed.limits, mine.start, mine.is_host)
    }
  }

  changed
}

fn changed_since(figure: Str) -> calls.CallError {
  calls.invalid("Your {figure} has changed in the meantime, so it was left as it is.")
}
