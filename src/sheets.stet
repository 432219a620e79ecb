// An hour's running order, with what the user may do to it.
import server/backend { Now, User }
import ../share/hours { HourId, phase, seconds_into }
import ../share/running_order { RunningOrder }
import ../share/sheet { Cue, Sheet, ShownItem }
import ./access { Member }
import ./account
import ./calendar { Calendar }
import ./plans
import ./state { State }

export query get(user: User, db: State, now: Now, id: HourId) -> Sheet {
  sheet_for(access.member(user), db, Calendar(db.station.zone), id, now)
}

pub fn sheet_for(me: Member, db: State, local: Calendar, hour_id: HourId, now: Moment) -> Sheet {
  // It has the saved hour's running order, and all of its items, each with its status there.
  claim if succeeds {
    db.hours.row(hour_id) is some(saved)
      and result.order
        == RunningOrder(saved.log, plans.queue_of(db, hour_id), seconds_into(hour_id, now))
  }

  claim if succeeds {
    result.items.size == plans.items_in(db, hour_id).size
      and (every i, (id, item) in plans.items_in(db, hour_id) {
        shown = result.items[i]
        shown.id == id
          and shown.details == item.details
          and shown.status == plans.status_of(id, item, result.order)
      })
  }

  (hour, when) = (me.hour(db, hour_id), local.time_of(hour_id))
  order = plans.order_of(db, hour_id, hour, now)
  items = plans.items_in(db, hour_id).map(((id, item)) => {
    status = plans.status_of(id, item, order)
    ShownItem {
      id,
      when,
      details: item.details,
      note: me.note(db, id),
      producer: account.name_of(db, item.producer_id),
      status,
      is_unlogged: phase(hour_id, now) is :over and status is :planned | :shortened | :on_air,
      is_mine: item.producer_id == me.id,
      may_edit: me.refusal(item, :change, status, now) is none,
      may_move: me.refusal(item, :move, status, now) is none,
    }
  })

  Sheet {
    when,
    phase: phase(hour_id, now),
    show: hour.show,
    presenter: account.name_of(db, hour.show.presenter_id),
    order,
    items,
    cue: Cue(hour_id, hour.log),
    may_run: me.may_run(hour),
    previous: me.hour_before(db, hour_id),
    next: me.hours_from(db, hour_id + 1, 1).first(),
  }
}
