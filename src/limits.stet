// Setting the limits on money and dates. matching.stet says what they block.
import calls
import time
import ./rows { Limits }

// `start` is the writer's own date, and `start_label` is what their form calls it.
pub fn check_need_by(limits: Limits, start: time.Date, start_label: Str) {
  claim fails == (limits.need_by is some(day) and day < start)

  if limits.need_by is some(day) and day < start {
    fail calls.invalid(
      "Your need-by date can't be before “{start_label}”.",
      field: "limits.need_by",
    )
  }
}
