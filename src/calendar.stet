// Converts between hours and the station's local time.
import time
import tzdata
import zone { Zone }
import ../share/hours { hour_seconds, HourId, HourTime, seconds }

pub type Calendar { local: Zone }

pub fn Calendar.new(zone_name: Str) -> Calendar {
  Calendar { local: tzdata.load(zone_name) else panic("a zone is checked before it's saved") }
}

pub fn Calendar.date_at(self, moment: Moment) -> time.Date { @local.to_local(moment).date }

pub fn Calendar.time_of(self, id: HourId) -> HourTime {
  wall = @local.to_local(Moment.from_ms(id * 1000))
  HourTime { id, date: wall.date, of_day: wall.time.hour }
}

pub fn Calendar.is_on_the_hour(self, id: HourId) -> Bool {
  @local.to_local(Moment.from_ms(id * 1000)).time.minute == 0
}

// Returns the second at which a day begins.
pub fn Calendar.start_of(self, date: time.Date) -> Int { seconds(@local.start_of_day(date)) }

// Returns the hours from one time on the clock until `count` later, which may be on the next day.
// On a night when the clocks change, that's one more or one fewer than `count`.
pub fn Calendar.hours_on(self, date: time.Date, first: time.Hour, count: Int) -> List<HourId> {
  midnight = @start_of(date)
  var ids = List<HourId>()
  for passed in 0..first + count + 2 {
    id = HourId.of(midnight + passed * hour_seconds) else continue
    when = @time_of(id)
    on_the_clock = time.days_between(date, when.date) * 24 + when.of_day
    if first <= on_the_clock < first + count and @is_on_the_hour(id) { ids.push(id) }
  }

  ids
}
