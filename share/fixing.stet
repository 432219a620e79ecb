// When an item may be held to the clock.
import ./details { Details }
import ./hours { hour_seconds }
import ./length { minutes, Seconds }

// Returns why an item can't have its fixed start beside an hour's `others`, or none if it can or
// has no such start. The clock only matters if the start `is_new` to that hour.
pub fn refusal(item: Details, others: [Details], is_new: Bool, elapsed: Seconds) -> Text? {
  claim (result is none)
    == if item.fixed_start is some(start) {
      item.priority is :essential
        and start.seconds + item.full.seconds <= 3600
        and not (is_new and start.seconds < elapsed)
        and (every other in others { not overlap(item, other) })
    } else {
      true
    }

  start = try item.fixed_start
  if item.priority != :essential { return "Only an essential item can have a fixed start." }
  if start.seconds + item.full.seconds > hour_seconds {
    return "That would run into the news. At {item.full} long, it has to start by "
      + "{minutes(hour_seconds - item.full.seconds)}."
  }

  if is_new and start.seconds < elapsed { return "The clock is already past {start} in that hour." }
  other = try others.first_where(it => overlap(item, it))
  "That would overlap “{other.title}”, which is fixed at {try other.fixed_start} and runs {other.full}."
}

// Whether both are fixed, and would share a second at their full lengths.
pub fn overlap(one: Details, other: Details) -> Bool {
  (some(a), some(b)) = (one.fixed_start, other.fixed_start) else return false
  a.seconds < b.seconds + other.full.seconds and b.seconds < a.seconds + one.full.seconds
}
