// These go through every zone, since a few have clocks that nobody would think to try.
import ../share/hours { hour_seconds }

const day_seconds = 24 * hour_seconds
const new_year = 1_798_761_600  // the start of 2027

// Returns the days around each change of the clocks in 2027, and one ordinary day.
fn Calendar.telling_days(self) -> List<time.Date> {
  var at = Moment.from_ms(new_year * 1000)
  var days: List<time.Date> = [@date_at(at)]
  while @local.next_change(at) is some(change) and seconds(change) < new_year + 365 * day_seconds {
    days.extend([@date_at(change - 24h), @date_at(change)])
    at = change
  }

  days
}

// Looks at the clock every quarter of an hour, and returns each time that it shows one of these
// hours.
fn Calendar.watch_for(self, date: time.Date, first: Int, count: Int) -> List<Int> {
  midnight = @start_of(date)
  List.filled_by(4 * 52, quarter => midnight + quarter * 900).filter(second => {
    wall = @local.to_local(Moment.from_ms(second * 1000))
    hour = time.days_between(date, wall.date) * 24 + wall.time.hour
    wall.time.minute == 0 and first <= hour < first + count
  })
}

test "in any zone, a show gets each hour at which the clock shows one of its times" {
  set_time_limit(2m)
  (first, count): (time.Hour, Int) = each((0, 24), (1, 2), (9, 1), (23, 24))
  for name in tzdata.names() {
    local = Calendar(name)
    for date in local.telling_days() {
      booked = local.hours_on(date, first, count).map(id => Int(id))
      expect (name, date, booked) == (name, date, local.watch_for(date, first, count))
    }
  }
}

test "in any zone, the times in an hour are those that the zone's clock shows" {
  (id, offset): (HourId, Int) = (new_year + each(0, 18, 23) * hour_seconds, each(0, 1799, 3600))
  for name in tzdata.names() {
    calendar = Calendar(name)
    (when, start) = (calendar.time_of(id), Moment.from_ms(id * 1000))
    expect (name, when.start_text()) == (name, calendar.local.format("%H:%M", start))
    expect (name, when.clock_text(offset))
      == (name, calendar.local.format("%H:%M:%S", start + Duration.from_ms(offset * 1000)))
  }
}
