// Says what a change would do to an hour's plan, before anyone makes it.
import json { Json }
import ./details { Details }
import ./fixing
import ./hours { hour_seconds }
import ./length { Length, minutes, Seconds }
import ./locks
import ./planner
import ./running_order { first_up, Queued }
import ./sheet { Sheet, ShownItem, Status }
import ./timetable

// A fixed item, and how long after its fixed start it would begin.
pub data Delay { title: Text, seconds: Int }

// The first three lists have the titles of the items that would fare differently.
pub data Forecast {
  shortened: List<Text> = [],
  dropped: List<Text> = [],
  restored: List<Text> = [],
  delays: List<Delay> = [],
  filler: Int,
}

// `status` is how the new item itself would fare, and `late_by` is 0 unless it's fixed. With
// `is_locked`, the clock would already be past its start.
pub data Fit { status: Status, late_by: Int, is_locked: Bool, others: Forecast }

// Tabs that are open across a deploy read this by its earlier name.
pub Fit is Json { is_locked as "is_overdue" }

// `others` leaves out a fixed item that's just as late already.
pub fn if_added(hour: Sheet, added: Details, elapsed: Seconds) -> Fit {
  queue = queue_of(hour)
  timings = timings_of(queue.map(item => item.details) + [added], hour.order.room)
  var others = compare(queue, timings, hour.order.room)
  for i, item in queue {
    late_by = timings[i].late_by(item.details)
    if late_by > 0 and hour.order.line_of(item.id)?.start != timings[i].start {
      others.delays.push(Delay { title: item.details.title, seconds: late_by })
    }
  }

  // Filler that's on air keeps the plan up with the clock, even if this sheet is a moment old.
  own = timings[queue.size]
  is_locked = own.is_locked(added, elapsed) and hour.cue.on_air.content is not :filler
  Fit { status: Status.at(added, own.seconds), late_by: own.late_by(added), is_locked, others }
}

// A plan follows the log, which may be behind the clock. So it can seem to have room for an item
// that could no longer finish in time. This returns the reason to turn such an item away.
pub fn too_late(added: Details, elapsed: Seconds) -> Text? {
  left = hour_seconds - elapsed
  if added.shortest() > left {
    "It's too late for that. The news is in {minutes(left)}."
  } else {
    none
  }
}

// Returns why an hour that isn't over would turn an item away, or none if it wouldn't.
pub fn refusal_to_add(hour: Sheet, added: Details, elapsed: Seconds) -> Text? {
  others = hour.items.map(item => item.details)
  if fixing.refusal(added, others, is_new: true, elapsed: elapsed) is some(reason) { return reason }
  if too_late(added, elapsed) is some(reason) { return reason }
  if would_unlock(hour, queue_of(hour), [added], elapsed) { locks.unlock_refusal } else { none }
}

// Whether the person who was sent this sheet would be let take an item out of its hour.
pub fn may_take_out(hour: Sheet, id: Str, elapsed: Seconds) -> Bool {
  hour.items.any(item => item.id == id and item.may_move)
    and not would_unlock(hour, queue_of(hour).filter(item => item.id != id), [], elapsed)
}

// Whether planning just these items would drop a locked one, or delay it until it no longer is.
fn would_unlock(hour: Sheet, staying: [ShownItem], added: [Details], elapsed: Seconds) -> Bool {
  locked = hour.order.locked(elapsed)
  if locked.is_empty() { return false }
  timings = timings_of(staying.map(item => item.details) + added, hour.order.room)
  for i, item in staying {
    if locked.has(item.id) and not timings[i].is_locked(item.details, elapsed) { return true }
  }

  false
}

// What's on air can't run past the news, however long it goes on.
pub fn if_on_air_runs(hour: Sheet, seconds: Seconds, elapsed: Seconds) -> Forecast {
  queue = queue_of(hour)
  room = max(0, hour_seconds - hour.cue.start - seconds)
  timings = timings_once_begun(queue.map(item => item.details), room, elapsed)
  var forecast = compare(queue, timings, room)
  for i, item in queue {
    late_by = timings[i].late_by(item.details)
    if late_by > 0 {
      forecast.delays.push(Delay { title: item.details.title, seconds: late_by })
    }
  }

  forecast
}

// Says what playing an item in place of what's on air would do to the fixed items, itself included.
pub fn if_played_instead(hour: Sheet, chosen: ShownItem, seconds: Seconds) -> List<Text> {
  var warnings = List<Text>()
  if chosen.details.mistiming(hour.cue.start) is some(words) {
    warnings.push("It will be {words}.")
  }

  // What's on air rejoins the queue.
  queue = hour.items.filter(item => item.id != chosen.id and item.status is not :aired | :pulled)
  room = max(0, hour_seconds - hour.cue.start - seconds)
  for i, timing in timings_of(queue.map(item => item.details), room) {
    (item, late_by) = (queue[i], timing.late_by(queue[i].details))
    if late_by > 0 {
      warnings.push("“{item.details.title}” will be {minutes(late_by)} late.")
    }

    if item.details.is_fixed() and timing.seconds == 0 and item.status != :dropped {
      warnings.push("“{item.details.title}” will be dropped.")
    }
  }

  warnings
}

// If the filler that's on air leads up to a fixed item, this returns that item, and the length to
// log for it to start on time. The clock may since have run the filler on until the item no longer
// fits.
pub fn awaited_by_filler(hour: Sheet) -> (ShownItem, Length)? {
  if hour.cue.on_air.content is not :filler { return none }
  queue = queue_of(hour)
  item = try queue
    .filter(it => it.details.earliest_start() > hour.cue.start)
    .min_by(it => it.details.earliest_start())

  next = hour.order.lines.first_where(line => line.progress is :to_come)
  if next?.content != :item(item.id) and item.status != :dropped { return none }
  start = item.details.earliest_start()
  first = first_up(queue.map(it => Queued { id: it.id, details: it.details }), hour_seconds - start)
  if first.content != :item(item.id) { return none }
  (item, try Length.of(start - hour.cue.start))
}

fn queue_of(hour: Sheet) -> List<ShownItem> {
  hour.items.filter(item => item.status is :planned | :shortened | :dropped)
}

// Both are 0 for an item that would be dropped.
data Timing { start: Int = 0, seconds: Int = 0 }

fn Timing.late_by(self, item: Details) -> Int {
  if @seconds > 0 and item.fixed_start is some(fixed) { @start - fixed.seconds } else { 0 }
}

fn Timing.is_locked(self, item: Details, elapsed: Seconds) -> Bool {
  @seconds > 0 and (item.fixed_start?.seconds else @start) < elapsed
}

fn timings_of(items: [Details], room: Seconds) -> List<Timing> {
  lengths = planner.plan(items, room).lengths
  var timings = List.filled(items.size, Timing {})
  for slot in timetable.lay_out(items, lengths, room) {
    timings[slot.item] = Timing { start: slot.start, seconds: lengths[slot.item] }
  }

  timings
}

// Once the plan's first line is on air, the rest is planned again, which can turn out differently.
// If that line is filler, it runs by the clock.
fn timings_once_begun(items: [Details], room: Seconds, elapsed: Seconds) -> List<Timing> {
  timings = timings_of(items, room)
  first = timings.find_where(it => it.seconds > 0 and it.start == hour_seconds - room) else {
    if elapsed == hour_seconds { return timings }
    return timings_of(items, min(room, hour_seconds - elapsed))
  }

  var rest = timings_of(items[..first] + items[first + 1..], room - timings[first].seconds)
  rest.insert(first, timings[first])
  rest
}

fn compare(queue: [ShownItem], timings: [Timing], room: Seconds) -> Forecast {
  var forecast = Forecast { filler: room - timings.sum(it => it.seconds) }
  for i, item in queue {
    match (item.status, Status.at(item.details, timings[i].seconds)) {
      (:planned, :shortened) => forecast.shortened.push(item.details.title)
      (:planned | :shortened, :dropped) => forecast.dropped.push(item.details.title)
      (was, now) => if was != now { forecast.restored.push(item.details.title) }
    }
  }

  forecast
}

pub fn Forecast.has_cuts(self) -> Bool { not (@shortened.is_empty() and @dropped.is_empty()) }

pub fn Forecast.summary(self) -> Text {
  @delays.map(it => "“{it.title}” would be {minutes(it.seconds)} late. ").join("")
    + sentence("Shortens", @shortened)
    + sentence("Drops", @dropped)
    + sentence("Restores", @restored)
    + if @filler == 0 { "Leaves no filler." } else { "Leaves {minutes(@filler)} of filler." }
}

pub fn Fit.summary(self) -> Text {
  if @is_locked {
    return "The hour's log is behind, so it would be locked at once, as one that may have aired."
  }

  lateness = if @late_by > 0 { ", {minutes(@late_by)} late" } else { "" }
  match @status {
    :planned => "Fits in full{lateness}. {@others.summary()}"
    :shortened => "Fits as its short version{lateness}. {@others.summary()}"
    else => "Doesn't fit, so it would be dropped."
  }
}

fn sentence(verb: Str, titles: [Text]) -> Text {
  if titles.is_empty() { "" } else { "{verb} “{titles.join("”, “")}”. " }
}
