// The conditions of the rules about items and their notes.
part of state

// ## Items

fn only_producer_edits(before: State, after: State, tx: Tx) -> Bool {
  after.items.all_changes(before.items, (_, old_item, new_item) => {
    is_same_item(old_item, new_item)
      or ((old_item?.producer_id else tx.user_id) == tx.user_id
        and (new_item?.producer_id else tx.user_id) == tx.user_id)
  })
}

fn aired_is_final(before: State, after: State) -> Bool {
  after.items.all_changes(before.items, (_, old_item, new_item) => {
    old_item?.stage != :aired and (old_item?.stage != :on_air or is_same_item(old_item, new_item))
  })
}

fn goes_forward(before: State, after: State, tx: Tx) -> Bool {
  after.items.all_changes(before.items, (_, old_item, new_item) => {
    item = new_item else return true
    is_same_item(old_item, new_item)
      or (phase(item.hour, tx.now) != :over and item.hour >= (old_item?.hour else 0))
  })
}

// Whether an item is still as its producer left it. Its position and stage are the presenter's.
fn is_same_item(old_item: Item?, new_item: Item?) -> Bool {
  (some(was), some(now)) = (old_item, new_item) else return false
  was.producer_id == now.producer_id and was.hour == now.hour and was.details == now.details
}

// ## Locks

fn locked_is_unchanged(before: State, after: State, tx: Tx) -> Bool {
  after.items.all_changes(before.items, (id, old_item, new_item) => {
    is_same_item(old_item, new_item) or not before.is_locked(id, tx.now)
  }) and after.notes.all_changes(before.notes, (id, _, _) => not before.is_locked(id, tx.now))
}

fn stays_locked(before: State, after: State, tx: Tx) -> Bool {
  after.items.all_changes(before.items, (_, old_item, new_item) => {
    is_same_item(old_item, new_item)
      or ((old_item is not some(left) or keeps_locks(before, after, left.hour, tx.now))
        and (new_item is not some(came) or keeps_locks(before, after, came.hour, tx.now)))
  })
}

// This doesn't call share/locks.stet, or a slip there would change the rule along with the code.
// Once the hour is over it's also true of a logged item, which can't change either.
fn State.is_locked(self, id: Str, now: Moment) -> Bool {
  item = @items.get(id) else return false
  plans.locked_in(self, item.hour, now).has(id)
    or (phase(item.hour, now) is :over and not plans.is_dropped(self, id, item, now))
}

fn keeps_locks(before: State, after: State, hour: HourId, now: Moment) -> Bool {
  still = plans.locked_in(after, hour, now)
  plans.locked_in(before, hour, now).all(id => still.has(id))
}

// ## Fixed starts

fn fixed_has_room(before: State, after: State) -> Bool {
  after.items.all_changes(before.items, (id, old_item, new_item) => {
    item = new_item else return true
    is_same_item(old_item, new_item) or after.has_room_for_fixed(id, item)
  })
}

fn fixed_start_is_ahead(before: State, after: State, tx: Tx) -> Bool {
  after.items.all_changes(before.items, (_, old_item, new_item) => {
    item = new_item else return true
    start = item.details.fixed_start else return true
    (old_item?.hour == item.hour and old_item?.details.fixed_start == start)
      or tx.now.ms() < (item.hour + start.seconds + 1) * 1000
  })
}

// This doesn't call share/fixing.stet, or a slip there would change the rule along with the code.
fn State.has_room_for_fixed(self, id: Str, item: Item) -> Bool {
  start = item.details.fixed_start?.seconds else return true
  end = start + item.details.full.seconds
  item.details.priority is :essential
    and end <= 3600
    and plans.items_in(self, item.hour).all(((other_id, other)) => {
      other_start = other.details.fixed_start?.seconds else return true
      other_id == id or end <= other_start or other_start + other.details.full.seconds <= start
    })
}

// ## Notes

fn only_producer_edits_note(before: State, after: State, tx: Tx) -> Bool {
  after.notes.all_changes(before.notes, (id, _, _) => {
    item = before.items.get(id) else return after.items.get(id)?.producer_id == tx.user_id
    item.producer_id == tx.user_id and item.stage is :queued | :pulled
  })
}
