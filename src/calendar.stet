// Converts between hours and the station's local time.
import time
import tzdata
import zone { Zone }
import ../share/hours { HourId, HourTime, seconds }

pub type Calendar { local: Zone }

pub fn Calendar.new(zone_name: Str) -> Calendar {
  Calendar { local: tzdata.load(zone_name) else panic("a zone is checked before it's saved") }
}

pub fn Calendar.date_at(self, moment: Moment) -> time.Date { @local.to_local(moment).date }

pub fn Calendar.time_of(self, id: HourId) -> HourTime {
  wall = @local.to_local(Moment.from_ms(id * 1000))
  HourTime { id, date: wall.date, of_day: wall.time.hour }
}

pub fn Calendar.is_on_the_hour(self, id: HourId) -> Bool {
  @local.to_local(Moment.from_ms(id * 1000)).time.minute == 0
}

// Returns the second at which a day begins.
pub fn Calendar.start_of(self, date: time.Date) -> Int { seconds(@local.start_of_day(date)) }

// If the clocks show this hour twice it's the first, and if they skip it there's none.
pub fn Calendar.hour_at(self, date: time.Date, of_day: time.Hour) -> HourId? {
  wall = zone.LocalTime { date, time: time.TimeOfDay { hour: of_day, minute: 0, second: 0, ms: 0 } }
  match @local.to_moment(wall) {
    :unique(start) | :ambiguous(start, _) => HourId.of(seconds(start))
    :skipped(_, _) => none
  }
}
