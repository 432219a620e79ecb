// The hours that the station has scheduled.
import time
import server/backend { Now, User }
import ../share/hours { HourTime, hour_seconds }
import ./access
import ./account
import ./calendar { Calendar }
import ./state { State }

pub data ListedHour { when: HourTime, title: Text, presenter: Text }
pub data Day { date: time.Date, today: time.Date, hours: List<ListedHour>, may_schedule: Bool }

// Gives today if there's no `date`.
export query day(user: User, db: State, now: Now, date: time.Date?) -> Day {
  me = access.member(user)
  local = Calendar(db.station.zone)
  today = local.date_at(now)
  shown = date else today

  // A day can have more than 24 hours when the clocks go back.
  start = local.start_of(shown)
  times = me.hours_between(db, start, start + 26 * hour_seconds).map(id => local.time_of(id))
  listed = times.filter(when => when.date == shown).map(when => {
    show = me.hour(db, when.id).show
    ListedHour { when, title: show.title, presenter: account.name_of(db, show.presenter_id) }
  })

  Day { date: shown, today, hours: listed, may_schedule: me.may_schedule() }
}

export query clock(user: User, now: Now) -> Moment {
  _ = access.member(user)
  now
}
