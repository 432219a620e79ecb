// How the presenter arranges the items that are still to come.
part arranging_spec

import calls
import server/backend { Tx, User }
import ../share/details { Priority }
import ../share/hours { HourId, seconds_into }
import ../share/length { Seconds }
import ../share/log { HourLog }
import ../share/planner
import ../share/running_order { Queued, RunningOrder }
import ./access { Member }
import ./plans
import ./state { Hour, Item, State }

// Puts an item just before another, or last if there's no `before`.
export mutation reorder(
  user: User,
  edit db: State,
  edit tx: Tx,
  hour: HourId,
  id: Text,
  before: Text?,
) {
  // With nothing fixed, a drag never changes which items are dropped.
  spec waiting = plans.queue_of(old db, hour)
  claim if succeeds
      and waiting.all(item => not item.details.is_fixed())
      and db.hours.row(hour) is some(shown) {
    every other: Text {
      plans.order_of(db, hour, shown, tx.now).dropped.has(other)
        == plans.order_of(old db, hour, shown, tx.now).dropped.has(other)
    }
  }

  me = access.member(user)
  if item_to_come(me, db, hour, id).details.is_fixed() {
    fail calls.invalid("That item has a fixed start, so it can't be dragged.")
  }

  (saved, items) = (me.hour(db, hour), plans.items_in(db, hour))
  order = order_asked_for(items, id, before)
  dropped = plans.order_of(db, hour, saved, tx.now).dropped
  if is_no_move(items, dropped, id, order) { return }
  save_order(edit db, hour, order)
  keep_planned_ahead(edit db, hour, saved, dropped, tx.now)

  proof {
    keeps_queue(old db, db, hour)
    if waiting.all(item => not item.details.is_fixed()) {
      drops_the_same(saved.log, waiting, plans.queue_of(db, hour), seconds_into(hour, tx.now))
    }
  }
}

// Returns the items' ids, with one of them moved to just before another, or last.
fn order_asked_for(items: [(Text, Item)], id: Text, before: Text?) -> List<Text> {
  others = items.filter(((other, _)) => other != id)
  place = match before {
    some(next) => others.find_where(((other, item)) => other == next and goes_by_position(item))
      else fail calls.invalid("The order has just changed. Try again.")
    none => others.size
  }

  var order = others.map(((other, _)) => other)
  order.insert(place, id)
  order
}

// An item that's fixed or has aired keeps its old position, so there's no telling where "before" it
// is.
fn goes_by_position(item: Item) -> Bool { item.stage != :aired and not item.details.is_fixed() }

// The presenter can't see where the dropped items are in the order, so a planned item that passes
// just those, or fixed ones, hasn't moved at all.
fn is_no_move(items: [(Text, Item)], dropped: [Text], dragged: Text, order: [Text]) -> Bool {
  planned = items.filter(((id, item)) => is_planned_unfixed(id, item, dropped)).map(((id, _)) => id)
  planned.has(dragged) and order.filter(id => planned.has(id)) == planned
}

fn is_planned_unfixed(id: Text, item: Item, dropped: [Text]) -> Bool {
  item.stage is :queued and not item.details.is_fixed() and not dropped.has(id)
}

// Of two equals the later gives way, so a dropped item that the new order has put ahead may take a
// planned one's place. `dropped` has those that were dropped before the drag.
fn keep_planned_ahead(edit db: State, hour: HourId, saved: Hour, dropped: [Text], now: Moment) {
  drops_another = not plans.order_of(db, hour, saved, now).dropped.all(id => dropped.has(id))
  if drops_another { put_behind_equals(edit db, hour, dropped) }
}

// A place in the order: that of the item at `index`, or with `follows`, just behind it.
data Place { index: Int, follows: Bool }

Place is Ordered

// Moves each dropped item back just far enough to be behind all the planned ones of its priority.
fn put_behind_equals(edit db: State, hour: HourId, dropped: [Text]) {
  claim only_reorders(old db, db) and keeps_other_hours(old db, db, hour)
  claim are_behind(plans.queue_of(db, hour), dropped)

  items = plans.items_in(db, hour)
  var last_planned = Map<Priority, Int>()
  for i, (id, item) in items {
    invariant every k in 0..i {
      not is_planned_unfixed(items[k].0, items[k].1, dropped)
        or (last_planned.get(items[k].1.details.priority) is some(last) and last >= k)
    }

    if is_planned_unfixed(id, item, dropped) { last_planned[item.details.priority] = i }
  }

  // The sort is stable, so those that follow the same item keep their order.
  indexes = List.filled_by(items.size, i => i).sorted_by(i => {
    (id, item) = items[i]
    last_equal = last_planned.get(item.details.priority) else i
    if dropped.has(id) and not item.details.is_fixed() and i < last_equal {
      Place { index: last_equal, follows: true }
    } else {
      Place { index: i, follows: false }
    }
  })

  order = indexes.map(i => items[i].0)
  prove every k, (id, _) in items { indexes.has(k) and order.has(id) }
  prove every b, later in indexes {
    every a in 0..b {
      (id, item) = items[indexes[a]]
      not (dropped.has(id) and not item.details.is_fixed())
        or not is_planned_unfixed(items[later].0, items[later].1, dropped)
        or item.details.priority != items[later].1.details.priority
    }
  }

  save_order(edit db, hour, order)
  prove every queued in plans.queue_of(db, hour) {
    db.items.row(queued.id) is some(saved)
      and indexes.get(saved.position) is some(i)
      and items[i].0 == queued.id
      and items[i].1.details == queued.details
      and items[i].1.stage is :queued
  }
}

fn save_order(edit db: State, hour: HourId, order: [Text]) {
  claim only_reorders(old db, db) and has_order(db, hour, order)
  claim keeps_other_hours(old db, db, hour)

  for position, other in order {
    invariant only_reorders(old db, db) and has_order(db, hour, order[..position])
    invariant keeps_other_hours(old db, db, hour)

    // An item that has aired is placed by the log, and its row never changes.
    if db.items.get(other) is some(item) and item.hour == hour and item.stage != :aired {
      db.items.put(other, Item { ..item, position })
    }
  }
}

// Drops an item by hand, as when a guest doesn't turn up, or puts it back.
export mutation set_pulled(user: User, edit db: State, hour: HourId, id: Text, is_pulled: Bool) {
  var item = item_to_come(access.member(user), db, hour, id)
  item.stage = if is_pulled { :pulled } else { :queued }
  db.items.put(id, item)
}

pub fn item_to_come(me: Member, db: State, hour: HourId, id: Str) -> Item {
  _ = me.hour_to_run(db, hour)
  item = me.item(db, id)
  if item.hour != hour {
    fail calls.invalid("Its producer has moved that item to another hour.")
  }

  if item.stage is :on_air | :aired { fail calls.invalid("That item has already gone on air.") }
  item
}
