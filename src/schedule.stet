// The hours that the station has scheduled.
import time
import server/backend { Now, User }
import ../share/hours { HourId, seconds, hour_seconds }
import ../share/sheet { Sheet }
import ./access
import ./calendar { Calendar }
import ./sheets { sheets_for }
import ./state { State }

pub data Day {
  date: time.Date,
  today: time.Date,
  zone: Text,
  hours: List<Sheet>,
  may_schedule: Bool,
}

// Gives today if there's no `date`.
export query day(user: User, db: State, now: Now, date: time.Date?) -> Day {
  me = access.member(user)
  local = Calendar(db.station.zone)
  today = local.date_at(now)
  shown = date else today

  // A day can have more than 24 hours when the clocks go back.
  start = local.start_of(shown)
  times = me.hours_between(db, start, start + 26 * hour_seconds).map(id => local.time_of(id))
  listed = sheets_for(me, db, times.filter(when => when.date == shown).map(when => when.id), now)
  Day { date: shown, today, zone: db.station.zone, hours: listed, may_schedule: me.may_schedule() }
}

// Gives the hour that's going out now, if one is.
export query on_air(user: User, db: State, now: Now) -> HourId? {
  next_second = seconds(now) + 1
  access.member(user).hours_between(db, next_second - hour_seconds, next_second).first()
}

export query clock(user: User, now: Now) -> Moment {
  _ = access.member(user)
  now
}
