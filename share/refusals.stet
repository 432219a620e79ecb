// Why an hour would turn an item away, or wouldn't let one leave. The form and the choice of a
// later hour ask this beforehand, and src/items.stet makes the same refusals from the saved rows.
import ./details { Details }
import ./fixing
import ./hours { hour_seconds }
import ./length { minutes, Seconds }
import ./locks
import ./sheet { Sheet, ShownItem }
import ./timings { timings_of }

// Returns why an hour that isn't over would turn an item away, or none if it wouldn't.
pub fn refusal_to_add(hour: Sheet, added: Details, elapsed: Seconds) -> Text? {
  others = hour.items.map(item => item.details)
  if fixing.refusal(added, others, is_new: true, elapsed: elapsed) is some(reason) { return reason }
  if too_late(added, elapsed) is some(reason) { return reason }
  if would_unlock(hour, hour.waiting_items(), [added], elapsed) {
    locks.unlock_refusal
  } else {
    none
  }
}

// Whether the person who was sent this sheet would be let take an item out of its hour.
pub fn may_take_out(hour: Sheet, id: Str, elapsed: Seconds) -> Bool {
  hour.items.any(item => item.id == id and item.may_move)
    and not would_unlock(hour, hour.waiting_items().filter(item => item.id != id), [], elapsed)
}

// A plan follows the log, which may be behind the clock. So it can seem to have room for an item
// that could no longer finish in time. This returns the reason to turn such an item away.
pub fn too_late(added: Details, elapsed: Seconds) -> Text? {
  left = hour_seconds - elapsed
  if added.shortest() > left {
    "It's too late for that. The news is in {minutes(left)}."
  } else {
    none
  }
}

// Whether planning just these items would drop a locked one, or delay it until it no longer is.
fn would_unlock(hour: Sheet, staying: [ShownItem], added: [Details], elapsed: Seconds) -> Bool {
  locked = hour.order.locked(elapsed)
  if locked.is_empty() { return false }
  timings = timings_of(staying.map(item => item.details) + added, hour.order.room)
  for i, item in staying {
    if locked.has(item.id) and not timings[i].is_locked(item.details, elapsed) { return true }
  }

  false
}
