// How the presenter arranges the items that are still to come.
part arranging_spec

import calls
import server/backend { Tx, User }
import ../share/details { Priority }
import ../share/hours { HourId, seconds_into }
import ../share/length { Seconds }
import ../share/log { HourLog }
import ../share/planner
import ../share/running_order { Queued, RunningOrder }
import ./access { Member }
import ./plans
import ./state { Item, State }

// Puts an item just before another, or last if there's no `before`.
export mutation reorder(
  user: User,
  edit db: State,
  edit tx: Tx,
  hour: HourId,
  id: Text,
  before: Text?,
) {
  // With nothing fixed, a drag never changes which items are dropped.
  spec waiting = plans.queue_of(old db, hour)
  claim if succeeds
      and waiting.all(item => not item.details.is_fixed())
      and db.hours.row(hour) is some(shown) {
    every other: Text {
      plans.order_of(db, hour, shown, tx.now).dropped.has(other)
        == plans.order_of(old db, hour, shown, tx.now).dropped.has(other)
    }
  }

  me = access.member(user)
  if item_to_come(me, db, hour, id).details.is_fixed() {
    fail calls.invalid("That item has a fixed start, so it can't be dragged.")
  }

  var order = plans.items_in(db, hour).map(((other, _)) => other).filter(other => other != id)
  place = match before {
    some(next) => order.find_where(other => other == next and goes_by_position(db, next))
      else fail calls.invalid("The order has just changed. Try again.")
    none => order.size
  }

  order.insert(place, id)

  // The presenter can't see where the dropped items are in the order, so passing just those, or
  // fixed ones, is no move at all.
  saved = me.hour(db, hour)
  dropped = plans.order_of(db, hour, saved, tx.now).dropped
  planned = plans.queue_of(db, hour)
    .filter(item => not item.details.is_fixed() and not dropped.has(item.id))
    .map(item => item.id)
  if planned.has(id) and order.filter(other => planned.has(other)) == planned { return }

  // Of two equals the later gives way, so a dropped item that's now ahead may take a planned one's
  // place.
  save_order(edit db, hour, order)
  if not plans.order_of(db, hour, saved, tx.now).dropped.all(other => dropped.has(other)) {
    put_behind_equals(edit db, hour, dropped)
  }

  proof {
    keeps_queue(old db, db, hour)
    if waiting.all(item => not item.details.is_fixed()) {
      drops_the_same(saved.log, waiting, plans.queue_of(db, hour), seconds_into(hour, tx.now))
    }
  }
}

// Moves each dropped item back just far enough to be behind all the planned ones of its priority.
fn put_behind_equals(edit db: State, hour: HourId, dropped: [Text]) {
  claim only_reorders(old db, db)
  claim are_behind(plans.queue_of(db, hour), dropped)

  items = plans.items_in(db, hour)
  var last_planned = Map<Priority, Int>()
  for i, (id, item) in items {
    invariant every k in 0..i {
      not is_planned(items[k].0, items[k].1, dropped)
        or (last_planned.get(items[k].1.details.priority) is some(last) and last >= k)
    }

    if is_planned(id, item, dropped) { last_planned[item.details.priority] = i }
  }

  places = List.filled_by(items.size, i => i).sorted_by(i => {
    (id, item) = items[i]
    waits = dropped.has(id) and not item.details.is_fixed()
    if waits { (max(i, last_planned.get(item.details.priority) else i), 1) } else { (i, 0) }
  })

  save_order(edit db, hour, places.map(i => items[i].0))
}

fn is_planned(id: Text, item: Item, dropped: [Text]) -> Bool {
  item.stage is :queued and not item.details.is_fixed() and not dropped.has(id)
}

fn save_order(edit db: State, hour: HourId, order: [Text]) {
  claim only_reorders(old db, db) and has_order(db, hour, order)

  for position, other in order {
    invariant only_reorders(old db, db) and has_order(db, hour, order[..position])

    // An item that has aired is placed by the log, and its row never changes.
    if db.items.get(other) is some(item) and item.hour == hour and item.stage != :aired {
      db.items.put(other, Item { ..item, position })
    }
  }
}

// An item that's fixed or has aired keeps its old position, so there's no telling where "before" it
// is.
fn goes_by_position(db: State, id: Str) -> Bool {
  db.items.get(id) is some(item) and item.stage != :aired and not item.details.is_fixed()
}

// Drops an item by hand, as when a guest doesn't turn up, or puts it back.
export mutation set_pulled(user: User, edit db: State, hour: HourId, id: Text, is_pulled: Bool) {
  var item = item_to_come(access.member(user), db, hour, id)
  item.stage = if is_pulled { :pulled } else { :queued }
  db.items.put(id, item)
}

pub fn item_to_come(me: Member, db: State, hour: HourId, id: Str) -> Item {
  _ = me.hour_to_run(db, hour)
  item = me.item(db, id)
  if item.hour != hour {
    fail calls.invalid("Its producer has moved that item to another hour.")
  }

  if item.stage is :on_air | :aired { fail calls.invalid("That item has already gone on air.") }
  item
}
