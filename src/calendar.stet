// Converts between hours and the station's local time.
import time
import tzdata
import zone { Zone }
import ../share/hours { HourId, HourTime }

pub type Calendar { local: Zone }

pub fn Calendar.new(zone_name: Str) -> Calendar {
  Calendar { local: tzdata.load(zone_name) else panic("a zone is checked before it's saved") }
}

pub fn seconds(moment: Moment) -> Int { moment.ms().floor_div(1000) }

pub fn Calendar.date_at(self, moment: Moment) -> time.Date { @local.to_local(moment).date }

pub fn Calendar.time_of(self, id: HourId) -> HourTime {
  wall = @local.to_local(Moment.from_ms(id * 1000))
  HourTime { id, date: wall.date, of_day: wall.time.hour }
}

// Returns the second at which a day begins.
pub fn Calendar.start_of(self, date: time.Date) -> Int { seconds(@local.start_of_day(date)) }
