// Converts between hours and the station's local time.
import time
import tzdata
import zone { Zone }
import ../share/hours { HourId, HourTime, seconds }

pub type Calendar { local: Zone }

pub fn Calendar.new(zone_name: Str) -> Calendar {
  Calendar { local: tzdata.load(zone_name) else panic("a zone is checked before it's saved") }
}

pub fn Calendar.date_at(self, moment: Moment) -> time.Date { @local.to_local(moment).date }

pub fn Calendar.time_of(self, id: HourId) -> HourTime {
  wall = @local.to_local(Moment.from_ms(id * 1000))
  HourTime { id, date: wall.date, of_day: wall.time.hour, minute: wall.time.minute }
}

pub fn Calendar.is_on_the_hour(self, id: HourId) -> Bool { @time_of(id).minute == 0 }

// Returns the second at which a day begins.
pub fn Calendar.start_of(self, date: time.Date) -> Int { seconds(@local.start_of_day(date)) }

// Returns the hours from one time on the clock until `count` later, which may be on the next day.
// On a night when the clocks change, there may be more or fewer than `count`.
pub fn Calendar.hours_on(self, date: time.Date, first: time.Hour, count: Int) -> List<HourId> {
  var starts = List<Moment>()
  for hour in first..first + count {
    day = date.plus_days(hour / 24) else continue
    on_the_hour = time.TimeOfDay { hour: hour % 24, minute: 0, second: 0, ms: 0 }
    match @local.to_moment(zone.LocalTime { date: day, time: on_the_hour }) {
      :unique(start) => starts.push(start)
      :ambiguous(earlier, later) => starts.extend([earlier, later])
      :skipped(_, _) => {}
    }
  }

  starts.sorted().filter_map(start => HourId.of(seconds(start)))
}
