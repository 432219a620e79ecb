// Works out an hour's running order from its saved rows. No plan is ever saved, so none can be out
// of date.
import ../share/hours { HourId, phase, seconds_into }
import ../share/running_order { Queued, RunningOrder }
import ../share/sheet { Status }
import ./state { Hour, Item, State }

// Returns an hour's items with their ids, in running order.
pub fn items_in(db: State, hour: HourId) -> List<(Text, Item)> {
  // It has each of them once, and no others.
  claim every (id, item) in result { db.items.row(id) == item and item.hour == hour }
  claim every id: Text {
    if db.items.row(id) is some(item) and item.hour == hour { result.has((id, item)) }
  }

  claim result.all_distinct(((id, _)) => id)
  claim every b in 0..result.size {
    every a in 0..b { result[a].1.position <= result[b].1.position }
  }

  claim result.strictly_sorted((a, b) => goes_before(db, a.0, b.0))

  db.items.all_with_key(it => it.hour, hour).to_list().sorted_by(((_, item)) => item.position)
}

// Returns the items that are for the planner to place.
pub fn queue_of(db: State, hour: HourId) -> List<Queued> {
  claim every queued in result {
    db.items.row(queued.id) is some(item)
      and item.hour == hour
      and item.stage is :queued
      and item.details == queued.details
  }

  claim every id: Text {
    if db.items.row(id) is some(item) and item.hour == hour and item.stage is :queued {
      result.has(Queued { id, details: item.details })
    }
  }

  claim result.all_distinct(queued => queued.id)
  claim every b in 0..result.size {
    every a in 0..b {
      (db.items.row(result[a].id)?.position else 0) <= (db.items.row(result[b].id)?.position else 0)
    }
  }

  claim result.strictly_sorted((a, b) => goes_before(db, a.id, b.id))

  items_in(db, hour)
    .filter(((_, item)) => item.stage is :queued)
    .map(((id, item)) => Queued { id, details: item.details })
}

// Two items can have the same position, and then go by their ids.
spec fn goes_before(db: State, one: Text, other: Text) -> Bool {
  (a, b) = (db.items.row(one)?.position else 0, db.items.row(other)?.position else 0)
  a < b or (a == b and one < other)
}

// The queue depends only on the rows of the queued items.
pub proof fn same_queue(before: State, after: State, hour: HourId) {
  require every id: Text {
    identical(before.items.row(id), after.items.row(id))
      or (before.items.row(id)?.stage != :queued and after.items.row(id)?.stage != :queued)
  }

  claim identical(queue_of(before, hour), queue_of(after, hour))

  same_members_sorted(
    queue_of(before, hour),
    queue_of(after, hour),
    (a, b) => goes_before(before, a.id, b.id),
  )
}

pub fn order_of(db: State, hour_id: HourId, hour: Hour, now: Moment) -> RunningOrder {
  RunningOrder(hour.log, queue_of(db, hour_id), seconds_into(hour_id, now))
}

pub fn status_of(id: Str, item: Item, order: RunningOrder) -> Status {
  claim (result is :aired) == (item.stage is :aired)
  claim (result is :on_air) == (item.stage is :on_air)
  claim (result is :pulled) == (item.stage is :pulled)

  match item.stage {
    :aired => :aired
    :on_air => :on_air
    :pulled => :pulled
    :queued => Status.at(item.details, order.line_of(id)?.seconds else 0)
  }
}

// Whether an item has no place in its hour, by the plan or by the presenter's hand.
pub fn is_dropped(db: State, id: Str, item: Item, now: Moment) -> Bool {
  hour = db.hours.get(item.hour) else return false
  status_of(id, item, order_of(db, item.hour, hour, now)) is :dropped | :pulled
}

// Returns the hour's planned items whose starts, or fixed starts, the clock has passed.
pub fn locked_in(db: State, hour_id: HourId, now: Moment) -> List<Text> {
  // The mutations and the rules both go by this, so a slip here would get past them all.
  spec elapsed = seconds_into(hour_id, now)
  claim every id: Text {
    result.has(id)
      == (now.ms() >= hour_id * 1000
        and db.hours.row(hour_id) is some(saved)
        and any line in RunningOrder(saved.log, queue_of(db, hour_id), elapsed).lines {
          line.content == :item(id)
            and line.progress is :to_come
            and (db.items.row(id)?.details.fixed_start?.seconds else line.start) < elapsed
        })
  }

  hour = db.hours.get(hour_id) else return []
  if phase(hour_id, now) is :upcoming { return [] }
  order_of(db, hour_id, hour, now).locked(seconds_into(hour_id, now))
}

// What a producer is told of a queued item is what the running order does with it. That the log
// doesn't have the item is one of `State.invariants`.
pub proof fn status_matches_order(
  db: State,
  hour_id: HourId,
  hour: Hour,
  now: Moment,
  id: Text,
  item: Item,
) {
  require db.items.row(id) == item and item.hour == hour_id and item.stage is :queued
  require running_order.is_fresh(queue_of(db, hour_id), hour.log)

  spec order = order_of(db, hour_id, hour, now)
  spec status = status_of(id, item, order)
  claim (status is :dropped) == order.dropped.has(id)
  claim (status is :planned) == (order.line_of(id)?.seconds == item.details.full.seconds)
  claim if status is :shortened {
    order.line_of(id) is some(line) and item.details.short?.seconds == line.seconds
  }

  proof running_order.an_item_is_planned_or_dropped(
    hour.log,
    queue_of(db, hour_id),
    seconds_into(hour_id, now),
    Queued { id, details: item.details },
  )
}
