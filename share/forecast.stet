// Says what a change would do to an hour's plan, before anyone makes it.
part forecast_words

import json { Json }
import ./details { Details }
import ./hours { hour_seconds }
import ./length { minutes, Seconds }
import ./sheet { Sheet, ShownItem, Status }
import ./timings { Timing, timings_of, timings_once_begun }

// A fixed item, and how long after its fixed start it would begin.
pub data Delay { title: Text, seconds: Int }

// The first three lists have the titles of the items that would fare differently.
pub data Forecast {
  shortened: List<Text> = [],
  dropped: List<Text> = [],
  restored: List<Text> = [],
  delays: List<Delay> = [],
  filler: Int,
}

// `status` is how the new item itself would fare, and `late_by` is 0 unless it's fixed. With
// `is_locked`, the clock would already be past its start.
pub data Fit { status: Status, late_by: Int, is_locked: Bool, others: Forecast }

// Tabs that are open across a deploy read this by its earlier name.
pub Fit is Json { is_locked as "is_overdue" }

// A fixed item that would be late, or would lose its place.
pub data Setback { item: ShownItem, timing: Timing }

// `others` leaves out a fixed item that's just as late already.
pub fn if_added(hour: Sheet, added: Details, elapsed: Seconds) -> Fit {
  queue = hour.waiting_items()
  timings = timings_of(queue.map(item => item.details) + [added], hour.order.room)
  moved =
    setbacks(queue, timings).filter(it => hour.order.line_of(it.item.id)?.start != it.timing.start)
  others = Forecast { ..compare(queue, timings, hour.order.room), delays: delays_in(moved) }

  // Filler that's on air keeps the plan up with the clock, even if this sheet is a moment old.
  own = timings[queue.size]
  is_locked = own.is_locked(added, elapsed) and hour.cue.on_air.content is not :filler
  Fit { status: Status.at(added, own.seconds), late_by: own.late_by(added), is_locked, others }
}

// This has every fixed item that would be late, even one that is already.
pub fn if_on_air_runs(hour: Sheet, seconds: Seconds, elapsed: Seconds) -> Forecast {
  (queue, room) = (hour.waiting_items(), room_after(hour, seconds))
  timings = timings_once_begun(queue.map(item => item.details), room, elapsed)
  Forecast { ..compare(queue, timings, room), delays: delays_in(setbacks(queue, timings)) }
}

// Says what playing an item in place of what's on air would do to the other fixed items. What's on
// air rejoins the queue, so it may be one of them.
pub fn if_played_instead(hour: Sheet, chosen: ShownItem, seconds: Seconds) -> List<Setback> {
  queue = hour.items.filter(item => item.id != chosen.id and item.status is not :aired | :pulled)
  setbacks(queue, timings_of(queue.map(item => item.details), room_after(hour, seconds)))
}

// What's on air can't run past the news, however long it goes on.
fn room_after(hour: Sheet, on_air_for: Seconds) -> Seconds {
  max(0, hour_seconds - hour.cue.start - on_air_for)
}

fn setbacks(queue: [ShownItem], timings: [Timing]) -> List<Setback> {
  var found = List<Setback>()
  for i, item in queue {
    timing = timings[i]
    loses_place = item.details.is_fixed() and timing.seconds == 0 and item.status != :dropped
    if loses_place or timing.late_by(item.details) > 0 { found.push(Setback { item, timing }) }
  }

  found
}

// Returns none if the item would be dropped instead.
fn Setback.delay(self) -> Delay? {
  if @timing.seconds == 0 { return none }
  Delay { title: @item.details.title, seconds: @timing.late_by(@item.details) }
}

fn delays_in(found: [Setback]) -> List<Delay> { found.filter_map(setback => setback.delay()) }

fn compare(queue: [ShownItem], timings: [Timing], room: Seconds) -> Forecast {
  var forecast = Forecast { filler: room - timings.sum(it => it.seconds) }
  for i, item in queue {
    match (item.status, Status.at(item.details, timings[i].seconds)) {
      (:planned, :shortened) => forecast.shortened.push(item.details.title)
      (:planned | :shortened, :dropped) => forecast.dropped.push(item.details.title)
      (was, now) => if was != now { forecast.restored.push(item.details.title) }
    }
  }

  forecast
}

pub fn Forecast.has_cuts(self) -> Bool { not (@shortened.is_empty() and @dropped.is_empty()) }
