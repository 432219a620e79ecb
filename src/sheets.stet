// An hour's running order, with what the user may do to it.
import server/backend { Now, User }
import ../share/hours { HourId, phase, seconds_into }
import ../share/locks { lock_of }
import ../share/running_order { RunningOrder }
import ../share/sheet { Cue, Sheet, ShownItem }
import ./access { Member }
import ./account
import ./calendar { Calendar }
import ./plans
import ./state { State }

export query get(user: User, db: State, now: Now, id: HourId) -> Sheet {
  claim if succeeds { shows_hour(result, user.id, db, id, now) }

  sheet_for(access.member(user), db, Calendar(db.station.zone), id, now)
}

pub fn sheets_for(me: Member, db: State, ids: [HourId], now: Moment) -> List<Sheet> {
  claim succeeds == every id in ids { db.hours.row(id) is not none }
  claim if fails refusal { identical(refusal, access.no_such_hour()) }
  claim if succeeds {
    result.size == ids.size
      and (every i, shown in result { shows_hour(shown, me.id, db, ids[i], now) })
  }

  local = Calendar(db.station.zone)
  ids.map(id => sheet_for(me, db, local, id, now))
}

pub fn sheet_for(me: Member, db: State, local: Calendar, hour_id: HourId, now: Moment) -> Sheet {
  claim if succeeds { shows_hour(result, me.id, db, hour_id, now) }

  (hour, when) = (me.hour(db, hour_id), local.time_of(hour_id))
  order = plans.order_of(db, hour_id, hour, now)
  locked = order.locked(seconds_into(hour_id, now))
  items = plans.items_in(db, hour_id).map(((id, item)) => {
    status = plans.status_of(id, item, order)
    lock = lock_of(phase(hour_id, now), status, locked.has(id))
    ShownItem {
      id,
      when,
      details: item.details,
      note: me.note(db, id),
      producer: account.name_of(db, item.producer_id),
      status,
      cued: item.cued,
      is_locked_after_hour: lock == :after_hour,
      is_locked_in_live_hour: lock == :in_live_hour,
      is_mine: item.producer_id == me.id,
      may_edit: me.refusal(item, :change, status, lock, now) is none,
      may_move: me.refusal(item, :move, status, lock, now) is none,
    }
  })

  Sheet {
    when,
    phase: phase(hour_id, now),
    show: hour.show,
    presenter: account.name_of(db, hour.show.presenter_id),
    order,
    items,
    cue: Cue(hour_id, hour.log),
    may_run: me.may_run(hour),
    previous: me.hour_before(db, hour_id),
    next: me.hours_from(db, hour_id + 1, 1).first(),
  }
}

// Whether a sheet has the saved hour's running order, and all of its items with their statuses
// there.
pub spec fn shows_hour(hour: Sheet, user_id: Str, db: State, hour_id: HourId, now: Moment) -> Bool {
  saved = db.hours.row(hour_id) else return false
  hour.order == RunningOrder(saved.log, plans.queue_of(db, hour_id), seconds_into(hour_id, now))
    and hour.items.size == plans.items_in(db, hour_id).size
    and (every i, (id, item) in plans.items_in(db, hour_id) {
      shown = hour.items[i]
      shown.id == id
        and shown.details == item.details
        and shown.cued == item.cued
        and shown.is_mine == (item.producer_id == user_id)
        and shown.status == plans.status_of(id, item, hour.order)
    })
}
