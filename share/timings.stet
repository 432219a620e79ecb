// Plans a list of items on trial, and says when each would go out.
import ./details { Details }
import ./hours { hour_seconds }
import ./length { Seconds }
import ./planner
import ./timetable

// Both are 0 for an item that would be dropped.
pub data Timing { start: Int = 0, seconds: Int = 0 }

pub fn Timing.late_by(self, item: Details) -> Int {
  if @seconds > 0 and item.fixed_start is some(fixed) { @start - fixed.seconds } else { 0 }
}

pub fn Timing.is_locked(self, item: Details, elapsed: Seconds) -> Bool {
  @seconds > 0 and (item.fixed_start?.seconds else @start) < elapsed
}

pub fn timings_of(items: [Details], room: Seconds) -> List<Timing> {
  lengths = planner.plan(items, room).lengths
  var timings = List.filled(items.size, Timing {})
  for slot in timetable.lay_out(items, lengths, room) {
    timings[slot.item] = Timing { start: slot.start, seconds: lengths[slot.item] }
  }

  timings
}

// Once the plan's first line is on air, the rest is planned again, which can turn out differently.
// If that line is filler, it runs by the clock.
pub fn timings_once_begun(items: [Details], room: Seconds, elapsed: Seconds) -> List<Timing> {
  timings = timings_of(items, room)
  first = timings.find_where(it => it.seconds > 0 and it.start == hour_seconds - room) else {
    if elapsed == hour_seconds { return timings }
    return timings_of(items, min(room, hour_seconds - elapsed))
  }

  var rest = timings_of(items[..first] + items[first + 1..], room - timings[first].seconds)
  rest.insert(first, timings[first])
  rest
}
