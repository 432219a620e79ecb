// What a producer does with their own items, and how they copy anyone's.
import calls { Edit, Seen }
import server/backend { Tx, User }
import server/private_rows { Private }
import ../share/details { Details, ItemForm, NoteText }
import ../share/fixing
import ../share/hours { HourId, phase, seconds_into }
import ../share/locks
import ../share/refusals
import ../share/sheet { Placed }
import ./access { Member }
import ./plans
import ./state { Item, Note, State }

export mutation add(
  user: User,
  edit db: State,
  edit tx: Tx,
  hour: HourId,
  entered: ItemForm,
) -> Text {
  me = access.member(user)
  check_open(me, db, hour, entered.details, tx.now)
  item = Item {
    producer_id: me.id,
    hour,
    position: last_position(db, hour) + 1,
    details: entered.details,
  }

  id = tx.new_id()
  keeping_locks(edit db, [hour], tx.now, edited => {
    edited.items.insert(id, item)
    save_note(edit edited, me, id, entered.note)
  })

  id
}

export mutation update(
  user: User,
  edit db: State,
  edit tx: Tx,
  id: Text,
  change: Edit<ItemForm>,
) -> ItemForm {
  me = access.member(user)
  item = me.own_item(db, id, :change, tx.now)
  entered = change.over(ItemForm { details: item.details, note: me.note(db, id) })
  is_new_start = entered.details.fixed_start != item.details.fixed_start
  check_fixed_start(db, item.hour, id, entered.details, is_new_start, tx.now)
  keeping_locks(edit db, [item.hour], tx.now, edited => {
    edited.items.put(id, Item { ..item, details: entered.details })
    save_note(edit edited, me, id, entered.note)
  })

  entered
}

// Places an item at the end of a later hour.
export mutation move(user: User, edit db: State, edit tx: Tx, seen: Seen<Placed>, hour: HourId) {
  me = access.member(user)
  item = as_seen(me, db, seen, tx.now)
  if hour <= item.hour { fail calls.invalid("An item can only move to a later hour.") }
  check_open(me, db, hour, item.details, tx.now)
  position = last_position(db, hour) + 1
  keeping_locks(edit db, [item.hour, hour], tx.now, edited => {
    edited.items.put(seen.value.id, Item { ..item, hour, position, stage: :queued })
  })
}

// Adds the item to a later hour as the user's own, as it stands now. They could read any note that
// the copy had, so it only gets one that they may read already.
export mutation copy_to(user: User, edit db: State, edit tx: Tx, id: Text, hour: HourId) -> Text {
  // The copy is a new item of the user's, which waits behind all the others in a later hour.
  claim if succeeds {
    (old db).items.row(result) is none
      and (old db).items.row(id) is some(source)
      and db.items.row(result) is some(made)
      and made.details == source.details
      and made.producer_id == user.id
      and made.hour == hour
      and hour > source.hour
      and made.stage is :queued
      and (every other: Text {
        if (old db).items.row(other) is some(ahead) and ahead.hour == hour {
          ahead.position < made.position
        }
      })
  }

  // No hour, log, other item or other note changes.
  claim if succeeds {
    identical(db.hours, (old db).hours)
      and (every other: Text {
        other == result
          or (identical(db.items.row(other), (old db).items.row(other))
            and identical(db.notes.row(other), (old db).notes.row(other)))
      })
  }

  // Nobody gets at a note by copying it.
  claim if succeeds and not access.may_read_note(old db, id, user.id, user.role) {
    db.notes.row(result) is none
  }

  me = access.member(user)
  original = me.item(db, id)
  if hour <= original.hour {
    fail calls.invalid("An item can only be copied to a later hour.")
  }

  entered = ItemForm { details: original.details, note: me.note(db, id) }
  add(user, edit db, edit tx, hour, entered)
}

export mutation withdraw(user: User, edit db: State, edit tx: Tx, seen: Seen<Placed>) {
  item = as_seen(access.member(user), db, seen, tx.now)
  keeping_locks(edit db, [item.hour], tx.now, edited => {
    edited.items.remove(seen.value.id)
    edited.notes.remove(seen.value.id)
  })
}

// Returns an item that's to leave its hour, unless it has changed since its producer decided that.
fn as_seen(me: Member, db: State, seen: Seen<Placed>, now: Moment) -> Item {
  id = seen.value.id
  item = me.own_item(db, id, :move, now)
  is_dropped = me.status_of(db, id, item, now).is_dropped
  seen.check_unchanged(Placed { id, hour: item.hour, details: item.details, is_dropped })
  item
}

fn check_open(me: Member, db: State, hour: HourId, added: Details, now: Moment) {
  _ = me.hour(db, hour)
  if phase(hour, now) is :over { fail calls.invalid("That hour is over. Choose a later one.") }
  check_fixed_start(db, hour, none, added, is_new: true, now: now)
  if refusals.too_late(added, seconds_into(hour, now)) is some(reason) {
    fail calls.invalid(reason)
  }
}

// `replaced` is the hour's item that these details are for, if it's there already.
fn check_fixed_start(
  db: State,
  hour: HourId,
  replaced: Text?,
  entered: Details,
  is_new: Bool,
  now: Moment,
) {
  claim (succeeds and entered.is_fixed())
    == (entered.fixed_start is some(start)
      and entered.priority is :essential
      and start.seconds + entered.full.seconds <= 3600
      and not (is_new and start.seconds < seconds_into(hour, now))
      and (every id: Text {
        if db.items.row(id) is some(other) and other.hour == hour and id != replaced {
          not fixing.overlap(entered, other.details)
        }
      }))

  if entered.fixed_start is none { return }
  others = plans.items_in(db, hour).filter(((id, _)) => id != replaced).map(((_, it)) => it.details)
  if fixing.refusal(entered, others, is_new, seconds_into(hour, now)) is some(reason) {
    fail calls.invalid(reason)
  }
}

// Makes a producer's change to these hours, and refuses it if it unlocks any of their items. Any
// change can move the whole plan, so that's checked after the edits, which a refusal undoes.
fn keeping_locks(edit db: State, changed: [HourId], now: Moment, change: fn(edit State)) {
  were_locked = changed.map(hour => plans.locked_in(db, hour, now))
  change(edit db)
  for i, hour in changed {
    still = plans.locked_in(db, hour, now)
    if not were_locked[i].all(id => still.has(id)) { fail calls.invalid(locks.unlock_refusal) }
  }
}

fn last_position(db: State, hour: HourId) -> Int {
  plans.items_in(db, hour).map(((_, item)) => item.position).max() else 0
}

fn save_note(edit db: State, me: Member, id: Str, text: NoteText) {
  if text.is_empty() {
    db.notes.remove(id)
  } else {
    db.notes.put(id, Private(me.id, Note { text }))
  }
}
