// How the presenter arranges the items that are still to come.
import calls
import server/backend { User }
import ../share/hours { HourId }
import ./access { Member }
import ./plans
import ./state { Item, State }

// Puts an item just before another, or last if there's no `before`.
export mutation reorder(user: User, edit db: State, hour: HourId, id: Text, before: Text?) {
  if item_to_come(access.member(user), db, hour, id).details.is_fixed() {
    fail calls.invalid("That item has a fixed start, so it can't be dragged.")
  }

  var order = plans.items_in(db, hour).map(((other, _)) => other).filter(other => other != id)
  place = match before {
    some(next) => order.find_where(other => other == next and goes_by_position(db, next))
      else fail calls.invalid("The order has just changed. Try again.")
    none => order.size
  }

  order.insert(place, id)
  for position, other in order {
    invariant every row_id: Text {
      db.items.row(row_id).map(it => (it.producer_id, it.hour, it.details))
        == (old db).items.row(row_id).map(it => (it.producer_id, it.hour, it.details))
    }

    // An item that has aired is placed by the log, and its row never changes.
    if db.items.get(other) is some(item) and item.hour == hour and item.stage != :aired {
      db.items.put(other, Item { ..item, position })
    }
  }
}

// An item that's fixed or has aired keeps its old position, so there's no telling where "before" it
// is.
fn goes_by_position(db: State, id: Str) -> Bool {
  db.items.get(id) is some(item) and item.stage != :aired and not item.details.is_fixed()
}

// Drops an item by hand, as when a guest doesn't turn up, or puts it back.
export mutation set_pulled(user: User, edit db: State, hour: HourId, id: Text, is_pulled: Bool) {
  var item = item_to_come(access.member(user), db, hour, id)
  item.stage = if is_pulled { :pulled } else { :queued }
  db.items.put(id, item)
}

pub fn item_to_come(me: Member, db: State, hour: HourId, id: Str) -> Item {
  _ = me.hour_to_run(db, hour)
  item = me.item(db, id)
  if item.hour != hour {
    fail calls.invalid("Its producer has moved that item to another hour.")
  }

  if item.stage is :on_air | :aired { fail calls.invalid("That item has already gone on air.") }
  item
}
