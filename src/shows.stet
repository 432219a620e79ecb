// Putting shows on the schedule, changing them and taking them off.
import calls { Edit, Seen }
import time
import server/backend { Tx, User }
import ../share/hours { HourId, Show, phase }
import ../share/log { HourLog }
import ./access
import ./account
import ./calendar { Calendar }
import ./state { database, Hour, State }

pub table Repeat | label: Str {
  once           | "Just once"
  weekdays       | "Monday to Friday"
  daily          | "Every day"
  weekly         | "Every week"
}

const max_days_ahead = 730

pub type HourCount = Int where 1 <= it <= 24, "Enter from 1 to 24 hours."

pub data Booking {
  date: time.Date,
  starts: time.Hour,
  hour_count: HourCount = 1,
  repeat: Repeat = :once,
  until: time.Date? = none,
}

pub data Presenter { key id: Text, name: Text }

// Gives everyone who can present a show, beginning with the user.
export query presenters(user: User) -> List<Presenter> {
  access.member(user).check_may_schedule()
  able =
    database.members().list().items.filter(it => access.can_present(it.role) and not it.disabled)
  able
    .map(member => Presenter { id: member.id, name: account.name_of(database.state(), member.id) })
    .sorted_by(presenter => (presenter.id != user.id, presenter.name[..]))
}

// If any of the hours is refused, none is scheduled.
export mutation add(user: User, edit db: State, edit tx: Tx, show: Show, booking: Booking) {
  // It begins and ends within 730 days of today's date at the station.
  claim if succeeds and Calendar((old db).station.zone) returns station {
    today = station.date_at((old tx).now)
    time.days_between(today, booking.date) <= 730
      and (booking.repeat is :once
        or (booking.until is some(last) and time.days_between(today, last) <= 730))
  }

  access.member(user).check_may_schedule()
  check_presenter(tx, show.presenter_id)
  local = Calendar(db.station.zone)
  booking.check_not_too_far(local.date_at(tx.now))
  for id in booking.hours(local) {
    invariant every added: Int {
      every other: Int {
        if (old db).hours.row(added) is none
            and db.hours.row(added) is not none
            and db.hours.row(other) is not none {
          added == other or (other - added).abs() >= 3600
        }
      }
    }

    invariant every other: Int {
      identical(db.hours.row(other), (old db).hours.row(other))
        or ((old db).hours.row(other) is none and db.hours.row(other)?.log.aired.size == 0)
    }

    if phase(id, tx.now) is :over {
      fail calls.invalid("That hour is already over.", field: "starts")
    }

    if db.hours.has(id) or db.overlaps_another(id) {
      when = local.time_of(id)
      fail calls.invalid("There's already a show at {when.start_text()} on {when.date}.")
    }

    db.hours.insert(id, Hour { show, log: HourLog(show.news) })
  }
}

// Changes one hour, which is also how it's handed to another presenter.
export mutation update(
  user: User,
  edit db: State,
  edit tx: Tx,
  id: HourId,
  change: Edit<Show>,
) -> Show {
  var hour = access.member(user).hour_to_run(db, id)
  show = change.over(hour.show)
  if show.presenter_id != hour.show.presenter_id { check_presenter(tx, show.presenter_id) }
  if show.news != hour.show.news {
    if not hour.log.aired.is_empty() {
      fail calls.invalid("The news has gone out. Correct its length in the log.")
    }

    hour.log = HourLog(show.news)
  }

  db.hours.put(id, Hour { ..hour, show })
  show
}

export mutation cancel(user: User, edit db: State, id: HourId, seen: Seen<Show>) {
  hour = access.member(user).hour_to_run(db, id)
  seen.check_unchanged(hour.show)
  if not hour.log.aired.is_empty() { fail calls.invalid("That hour has a log, so it stays.") }
  if db.items.count_by(it => it.hour, id) > 0 {
    fail calls.invalid("That hour has items. Ask their producers to move them first.")
  }

  db.hours.remove(id)
}

fn check_presenter(tx: Tx, id: Str) {
  if tx.members.get(id) is some(member)
      and access.can_present(member.role)
      and not member.disabled {
    return
  }

  fail calls.invalid("Choose one of the station's presenters.")
}

// A year that's mistyped would otherwise fill hours that can only be canceled one at a time.
fn Booking.check_not_too_far(self, today: time.Date) {
  check_day(@date, today, field: "date")
  if @repeat is not :once and @until is some(last) { check_day(last, today, field: "until") }
}

fn check_day(day: time.Date, today: time.Date, field: Str) {
  if time.days_between(today, day) <= max_days_ahead { return }
  last = today.plus_days(max_days_ahead) else panic("it comes before `day`")
  fail calls.invalid(
    "That's too far ahead. The last day that can be booked is {last}.",
    field: field,
  )
}

fn Booking.hours(self, local: Calendar) -> List<HourId> {
  ids = @dates().flat_map(date => local.hours_on(date, @starts, @hour_count))
  if ids.is_empty() {
    fail calls.invalid("There's no such hour on the days that you chose.")
  }

  ids
}

fn Booking.dates(self) -> List<time.Date> {
  if @repeat is :once { return [@date] }
  last = @until else fail calls.invalid("Say when the repeats end.", field: "until")
  if not (0 <= time.days_between(@date, last) <= 366) {
    fail calls.invalid("Choose a day within a year after the first.", field: "until")
  }

  @date.through(last).filter(day => match @repeat {
    :weekdays => day.weekday() <= 5
    :weekly => day.weekday() == @date.weekday()
    :once | :daily => true
  })
}
