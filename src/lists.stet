// Items from many hours at once, and the hours that one could be moved or copied to.
import time
import server/backend { Now, User }
import ../share/details { Details }
import ../share/fixing
import ../share/forecast { Fit }
import ../share/hours { hour_seconds, HourId, HourTime, seconds, seconds_into }
import ../share/refusals
import ../share/sheet { ShownItem }
import ./access { Member }
import ./calendar { Calendar }
import ./sheets { sheets_for }
import ./plans
import ./state { Item, State }

const week_seconds = 7 * 24 * hour_seconds

// That's enough for the longest day, so choosing a date can reach any hour.
const max_openings = 25

// Gives all of the user's dropped items, and everyone's from the past week on.
export query dropped(user: User, db: State, now: Now) -> List<ShownItem> {
  // However old it is, a dropped item is listed for its producer.
  claim every id: Text {
    if succeeds
        and db.items.row(id) is some(item)
        and item.producer_id == user.id
        and plans.is_dropped(db, id, item, now) {
      any shown in result { shown.id == id }
    }
  }

  me = access.member(user)
  recent_items(me, db, now).filter(item => item.status.is_dropped)
}

// Gives the user's items, apart from those that aired over a week ago.
export query mine(user: User, db: State, now: Now) -> List<ShownItem> {
  recent_items(access.member(user), db, now).filter(item => item.is_mine)
}

export query my_dropped_count(user: User, db: State, now: Now) -> Int {
  me = access.member(user)
  shown_items(me, db, me.hours_awaited(db), now)
    .count(item => item.is_mine and item.status.is_dropped)
}

fn recent_items(me: Member, db: State, now: Moment) -> List<ShownItem> {
  week_ago = seconds(now) - week_seconds
  older = me.hours_awaited(db).filter(id => id < week_ago)
  shown_items(me, db, older, now).filter(item => item.is_mine and item.status != :aired)
    + shown_items(me, db, me.hours_with_items(db, week_ago), now)
}

fn shown_items(me: Member, db: State, ids: [HourId], now: Moment) -> List<ShownItem> {
  claim if succeeds { has_dropped_items(result, me, db, ids, now) }

  shown = sheets_for(me, db, ids, now)
  prove every i, hour in shown { has_dropped_items(hour.items, me, db, [ids[i]], now) }
  shown.flat_map(hour => hour.items)
}

// Whether a list has all that the member has had dropped from these hours, and shows it as that.
spec fn has_dropped_items(
  listed: [ShownItem],
  me: Member,
  db: State,
  ids: [HourId],
  now: Moment,
) -> Bool {
  every id: Text {
    if db.items.row(id) is some(item)
        and item.producer_id == me.id
        and ids.has(item.hour)
        and plans.is_dropped(db, id, item, now) {
      any shown in listed { shown.id == id and shown.status.is_dropped and shown.is_mine }
    }
  }
}

pub data Opening { when: HourTime, title: Text, fit: Fit }

// Gives the next hours that an item could move to, with how it would fare in each.
export query openings(
  user: User,
  db: State,
  now: Now,
  id: Text,
  from_date: time.Date?,
) -> List<Opening> {
  me = access.member(user)
  item = me.item(db, id)
  own_hour = sheets_for(me, db, [item.hour], now)[0]
  if not refusals.may_take_out(own_hour, id, seconds_into(item.hour, now)) { return [] }
  later_openings(me, db, item, from_date, now)
}

// The same for a copy, which takes nothing out of the item's own hour.
export query copy_openings(
  user: User,
  db: State,
  now: Now,
  id: Text,
  from_date: time.Date?,
) -> List<Opening> {
  me = access.member(user)
  later_openings(me, db, me.item(db, id), from_date, now)
}

fn later_openings(
  me: Member,
  db: State,
  item: Item,
  from_date: time.Date?,
  now: Moment,
) -> List<Opening> {
  local = Calendar(db.station.zone)
  not_before = from_date.map(date => local.start_of(date)) else 0
  in_time_from = seconds(now) + item.details.shortest() - hour_seconds
  first = max(max(item.hour + 1, in_time_from), not_before)
  open = sheets_for(me, db, hours_to_try(me, db, item.details, first), now).filter(hour => {
    refusals.refusal_to_add(hour, item.details, seconds_into(hour.when.id, now)) is none
  })

  open.map(hour => {
    fit = forecast.if_added(hour, item.details, seconds_into(hour.when.id, now))
    Opening { when: hour.when, title: hour.show.title, fit }
  })
}

// A fixed item's time may be taken in every hour for days, so those don't count toward the limit.
fn hours_to_try(me: Member, db: State, moved: Details, first: Int) -> List<HourId> {
  if not moved.is_fixed() { return me.hours_from(db, first, max_openings) }
  var free = me.hours_between(db, first, Int.max_value()).filter(hour => {
    not plans.items_in(db, hour).any(((_, other)) => fixing.overlap(moved, other.details))
  })

  free.truncate(max_openings)
  free
}
