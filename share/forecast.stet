// Says what a change would do to an hour's plan, before anyone makes it.
import ./details { Details }
import ./hours { hour_seconds }
import ./length { minutes, Seconds }
import ./planner { Plan }
import ./sheet { Sheet, ShownItem, Status }

// The lists have the titles of the items that would fare differently.
pub data Forecast {
  shortened: List<Text> = [],
  dropped: List<Text> = [],
  restored: List<Text> = [],
  filler: Seconds,
}

// `status` is how the new item itself would fare.
pub data Fit { status: Status, others: Forecast }

pub fn if_added(hour: Sheet, added: Details) -> Fit {
  queue = queue_of(hour)
  plan = planner.plan(queue.map(item => item.details) + [added], hour.order.room)
  Fit { status: Status.at(added, plan.lengths[queue.size]), others: compare(queue, plan) }
}

// A plan follows the log, which may be behind the clock. So it can seem to have room for an item
// that could no longer finish in time. This returns the reason to turn such an item away.
pub fn too_late(added: Details, elapsed: Seconds) -> Text? {
  left = hour_seconds - elapsed
  if added.shortest() > left {
    "It's too late for that. The news is in {minutes(left)}."
  } else {
    none
  }
}

pub const log_is_behind = "The log is behind, and that would drop or delay an item that may have "
  + "aired. Ask the presenter to bring the log up to date."

// Returns why an hour that isn't over would turn an item away, or none if it wouldn't.
pub fn refusal_to_add(hour: Sheet, added: Details, elapsed: Seconds) -> Text? {
  if too_late(added, elapsed) is some(reason) { return reason }
  if would_unlock(hour, queue_of(hour), [added], elapsed) { log_is_behind } else { none }
}

// Whether the person who was sent this sheet would be let take an item out of its hour.
pub fn may_take_out(hour: Sheet, id: Str, elapsed: Seconds) -> Bool {
  hour.items.any(item => item.id == id and item.may_move)
    and not would_unlock(hour, queue_of(hour).filter(item => item.id != id), [], elapsed)
}

// Whether planning just these items would drop an overdue one, or delay it until it no longer is.
fn would_unlock(hour: Sheet, staying: [ShownItem], added: [Details], elapsed: Seconds) -> Bool {
  locked = hour.order.overdue(elapsed)
  if locked.is_empty() { return false }
  plan = planner.plan(staying.map(item => item.details) + added, hour.order.room)
  var start = hour_seconds - hour.order.room
  for i, item in staying {
    if locked.has(item.id) and (plan.lengths[i] == 0 or start >= elapsed) { return true }
    start += plan.lengths[i]
  }

  false
}

// What's on air can't run past the news, however long it goes on.
pub fn if_on_air_runs(hour: Sheet, seconds: Seconds) -> Forecast {
  queue = queue_of(hour)
  room = max(0, hour_seconds - hour.cue.start - seconds)
  compare(queue, planner.plan(queue.map(item => item.details), room))
}

fn queue_of(hour: Sheet) -> List<ShownItem> {
  hour.items.filter(item => item.status is :planned | :shortened | :dropped)
}

fn compare(queue: [ShownItem], plan: Plan) -> Forecast {
  var forecast = Forecast { filler: plan.filler }
  for i, item in queue {
    match (item.status, Status.at(item.details, plan.lengths[i])) {
      (:planned, :shortened) => forecast.shortened.push(item.details.title)
      (:planned | :shortened, :dropped) => forecast.dropped.push(item.details.title)
      (was, now) => if was != now { forecast.restored.push(item.details.title) }
    }
  }

  forecast
}

pub fn Forecast.has_cuts(self) -> Bool { not (@shortened.is_empty() and @dropped.is_empty()) }

pub fn Forecast.summary(self) -> Text {
  sentence("Shortens", @shortened)
    + sentence("Drops", @dropped)
    + sentence("Restores", @restored)
    + if @filler == 0 { "Leaves no filler." } else { "Leaves {minutes(@filler)} of filler." }
}

pub fn Fit.summary(self) -> Text {
  match @status {
    :planned => "Fits in full. {@others.summary()}"
    :shortened => "Fits as its short version. {@others.summary()}"
    else => "Doesn't fit, so it would be dropped."
  }
}

fn sentence(verb: Str, titles: [Text]) -> Text {
  if titles.is_empty() { "" } else { "{verb} “{titles.join("”, “")}”. " }
}
